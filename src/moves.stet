// The moves that turn one order into another. A move takes one test out and puts it back elsewhere.
import ./suite { TestId, positions_by_test }

// Puts a test just after another, or else at the start.
pub data Move { test: TestId, after: TestId? }

// For each number, the size of the longest rising subsequence that starts with it.
fn longest_rises(numbers: [Int]) -> List<Int> {
  var sizes = List.filled(numbers.size, 0)
  var highest_starts = List<Int>()  // Of the subsequences of size 1, of size 2, and so on.
  for at, number in reverse numbers {
    following = highest_starts.partition_point(start => start > number)
    highest_starts.grow_to(following + 1, number)
    highest_starts[following] = number
    sizes[at] = following + 1
  }

  sizes
}

// For each test, whether it stays in place. As many stay as can, and where there's a choice, the
// earliest in the old order do.
pub fn find_staying(old_order: [TestId], new_order: [TestId]) -> List<Bool> {
  position = positions_by_test(new_order)
  rises = longest_rises(old_order.map(id => position[id]))

  var stays = List.filled(old_order.size, false), last_position = -1, wanted = rises.max() else 0
  for at, id in old_order {
    if rises[at] == wanted and position[id] > last_position {
      stays[id] = true
      last_position = position[id]
      wanted -= 1
    }
  }

  stays
}

// The fewest moves, in the new order's sequence.
pub fn between(old_order: [TestId], new_order: [TestId]) -> List<Move> {
  stays = find_staying(old_order, new_order)
  var moves = List<Move>()
  for at, id in new_order {
    if not stays[id] { moves.push(Move { test: id, after: new_order[..at].last() }) }
  }

  moves
}
