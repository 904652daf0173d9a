// The moves that turn one order into another. A move takes one test out and puts it back elsewhere.
part proofs/moves

import ./suite { Test, TestId, can_run, positions_by_test }

// Puts a test just after another, or else at the start.
pub data Move { test: TestId, after: TestId? }

pub spec fn moved(order: [TestId], move: Move) -> [TestId] {
  from = order.find_where(id => id == move.test) else return order
  rest = order.without(from)
  after = move.after else return [move.test] + rest
  at = rest.find_where(id => id == after) else return order
  rest[..at + 1] + [move.test] + rest[at + 1..]
}

// The order after making the moves from first to last.
pub spec fn after_moves(order: [TestId], moves: [Move]) -> [TestId] {
  last = moves.last() else return order
  moved(after_moves(order, moves[..moves.size - 1]), last)
}

pub spec fn are_same_tests(order: [TestId], other: [TestId]) -> Bool {
  order.size == other.size
    and order.all_distinct(id => id)
    and other.all_distinct(id => id)
    and (every id in order { other.has(id) })
    and (every id in other { order.has(id) })
}

// For each number, the size of the longest rising subsequence that starts with it.
fn longest_rises(numbers: [Int]) -> List<Int> {
  var sizes = List.filled(numbers.size, 0)
  var highest_starts = List<Int>()  // Of the subsequences of size 1, of size 2, and so on.
  for at, number in reverse numbers {
    // Most tests stay, so most numbers extend the longest subsequence, and need no search.
    following = if highest_starts.last() is some(lowest) and lowest > number {
      highest_starts.size
    } else {
      highest_starts.partition_point(start => start > number)
    }

    highest_starts.grow_to(following + 1, number)
    highest_starts[following] = number
    sizes[at] = following + 1
  }

  sizes
}

// For each test, whether it stays in place. As many stay as can, and where there's a choice, the
// earliest in the old order do.
pub fn find_staying(old_order: [TestId], new_order: [TestId]) -> List<Bool> {
  proved require are_same_tests(old_order, new_order)
  claim is_in_sequence(old_order, result, positions_by_test(new_order), 0)

  position = positions_by_test(new_order)
  rises = longest_rises(old_order.map(id => position[id]))

  var stays = List.filled(old_order.size, false), last_position = -1, wanted = rises.max() else 0
  for at, id in old_order {
    invariant every index, other in old_order {
      if stays.get(other) else false { index < at and place_of(position, other) <= last_position }
    }

    if rises[at] == wanted and position[id] > last_position {
      stays[id] = true
      last_position = position[id]
      wanted -= 1
    }
  }

  stays
}

// The fewest moves, in the new order's sequence.
pub fn between(old_order: [TestId], new_order: [TestId]) -> List<Move> {
  proved require are_same_tests(old_order, new_order)
  claim after_moves(old_order, result) == new_order

  stays = find_staying(old_order, new_order)
  spec position = positions_by_test(new_order)
  var moves = List<Move>()
  for at, id in new_order {
    invariant are_same_tests(after_moves(old_order, moves), new_order)
    invariant is_in_sequence(after_moves(old_order, moves), stays, position, at)

    if stays[id] { continue }
    move = Move { test: id, after: new_order[..at].last() }
    proof move_settles_a_test(after_moves(old_order, moves), new_order, stays, position, at, move)
    moves.push(move)
  }

  proof all_settled_is_new_order(after_moves(old_order, moves), new_order, stays, position)
  moves
}

// How much of a new order is in its old sequence. Each list is by position in the new order.
pub type Likeness {
  old_positions: List<Int>,
  ending: List<Int>,    // The most tests in their old sequence that end with this one.
  starting: List<Int>,  // The most that start with it.
}

pub fn Likeness.new(old_order: [TestId], new_order: [TestId]) -> Likeness {
  proved require old_order.all_distinct(id => id)

  position = positions_by_test(old_order)
  old_positions = new_order.map(id => position[id])
  Likeness {
    ending: longest_rises(old_positions.reversed().map(at => -at)).reversed(),
    starting: longest_rises(old_positions),
    old_positions,
  }
}

fn Likeness.staying_count(self) -> Int { @starting.max() else 0 }

pub fn Likeness.move_count(self) -> Int { @old_positions.size - @staying_count() }

// For the gap before each position, and the end, whether putting the test at `from` there leaves
// the order fewer moves from the old one. It does if the test can then stay, along with as many
// others as stay now.
pub fn Likeness.gaps_saving_a_move(self, from: Int) -> List<Bool> {
  own = @old_positions[from]
  var before = List.filled(@old_positions.size + 1, 0), after = copy before
  for at, other in @old_positions {
    before[at + 1] = if other < own { max(before[at], @ending[at]) } else { before[at] }
  }

  for at, other in reverse @old_positions {
    after[at] = if other > own { max(after[at + 1], @starting[at]) } else { after[at + 1] }
  }

  staying = @staying_count()
  List.filled_by(before.size, gap => before[gap] + after[gap] == staying)
}
