import random
import ./samples { all_orders, count_moves, make_move, shuffled }

expect between([0, 1, 2], [0, 1, 2]).is_empty()
expect between([0, 1, 2], [2, 0, 1]) == [Move { test: 2, after: none }]
expect between([0, 1, 2], [1, 2, 0]) == [Move { test: 0, after: 2 }]
expect between([0, 1, 2], [2, 1, 0]) == [Move { test: 2, after: none }, Move { test: 1, after: 2 }]

test "the moves are the fewest, and make the new order from top to bottom" (seed: u32) {
  var rng = random.new(seed)
  test_count = rng.between(1, 60)
  (old_order, new_order) = (shuffled(test_count, edit rng), shuffled(test_count, edit rng))
  moves = between(old_order, new_order)
  expect moves.size == count_moves(old_order, new_order)
  expect moves.map(move => new_order.find(move.test) else panic("it's a test")).is_sorted()

  var order = old_order
  for move in moves { make_move(edit order, move.test, move.after) }
  expect order == new_order
}

test "where there's a choice, the old order's earliest tests stay" {
  old_order: List<TestId> = [3, 0, 5, 1, 4, 2]
  var choices: List<List<TestId>> = [[]]
  for id in old_order { choices += choices.map(chosen => chosen + [id]) }

  for new_order in all_orders(6) {
    possible = choices.filter(chosen => new_order.filter(id => chosen.has(id)) == chosen)
    preferred = possible.max_by(chosen => (chosen.size, old_order.map(id => chosen.has(id))))
    moves = between(old_order, new_order)
    expect preferred == old_order.filter(id => moves.all(move => move.test != id))
  }
}

test "the gaps that save a move are those that a plain count finds" {
  old_order: List<TestId> = [3, 0, 5, 1, 4, 2]
  for new_order in all_orders(6) {
    (likeness, move_count) = (Likeness(old_order, new_order), count_moves(old_order, new_order))
    expect likeness.move_count() == move_count
    for from, id in new_order {
      expected = List.filled_by(7, gap => {
        (left, right) = (new_order[..gap], new_order[gap..])
        order = left.filter(other => other != id) + [id] + right.filter(other => other != id)
        count_moves(old_order, order) < move_count
      })

      expect likeness.gaps_saving_a_move(from) == expected
    }
  }
}
