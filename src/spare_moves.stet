// Takes out the moves that save nothing, since each one needs sign-off. A move is spare if putting
// one test elsewhere gives an order that's no slower, and is fewer moves from the old one.
import ./moves { Likeness }
import ./replay { Replay, slot_time }
import ./suite { TestId, can_run }
import ./swaps { Pricer, Swap, Timeline }
import ./trial { Trial }

// Returns the quickest way to save a move at no cost, by putting the test before `middle` later or
// the one at `middle` earlier.
fn best_shortcut(pricer: Pricer, line: Timeline, likeness: Likeness, middle: Int) -> Swap? {
  proved require line.is_sound(pricer.trial.tests) and 1 <= middle < line.order.size
  claim if result is some(swap) { swap.is_allowed(pricer.trial.tests, line.order) }

  (later, earlier) = (likeness.gaps_saving_a_move(middle - 1), likeness.gaps_saving_a_move(middle))
  var best: Swap? = none
  pricer.for_each_swap(line, middle, 1, swap => {
    invariant if best is some(chosen) { chosen.is_allowed(pricer.trial.tests, line.order) }

    saves_a_move = if swap.start == middle - 1 { later[swap.end] } else { earlier[swap.start] }
    if saves_a_move and swap.saving > (best?.saving else -1) { best = swap }
  })

  best
}

// Returns an order with no spare move, that's no slower than `order` and no more moves away.
pub fn remove(trial: Trial, old_order: [TestId], order: [TestId]) -> List<TestId> {
  proved require can_run(trial.tests, old_order) and can_run(trial.tests, order)
  claim can_run(trial.tests, result) and slot_time(trial, result) <= slot_time(trial, order)

  proof suite.once_means_no_gap_or_repeat(trial.tests, old_order)
  pricer = Pricer(trial)
  var line = pricer.timeline(order), likeness = Likeness(old_order, order)
  loop {
    invariant line.is_sound(trial.tests) and line.order.size == order.size

    moves_before = likeness.move_count()
    for middle in 1..order.size {
      swap = best_shortcut(pricer, line, likeness, middle) else continue
      proof swaps.allowed_swap_can_run(trial.tests, line.order, swap)
      line = pricer.timeline(swap.applied_to(line.order))
      likeness = Likeness(old_order, line.order)
    }

    if likeness.move_count() == moves_before { break }
  }

  // A swap's price is only tested, and the quickest possible order has to stay that.
  if Replay.of(trial, line.order).total() > Replay.of(trial, order).total() {
    panic("no swap that was made costs time")
  }

  line.order
}
