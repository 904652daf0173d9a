// Improves an order that has too many tests for the exact search. It swaps blocks of tests until no
// swap saves time, and then shakes the best order so far and starts again.
import random
import ./suite { TestId, can_run }
import ./swaps { Pricer, Swap, Timeline }
import ./trial { Trial }

// Restarts are limited by an estimate of their work and not by the clock, so the answer repeats.
const work_budget = 1_000_000_000
const max_restarts = 1000

// Makes swaps until none saves time.
fn settle(pricer: Pricer, take order: List<TestId>) -> Timeline {
  proved require can_run(pricer.trial.tests, order)
  claim can_run(pricer.trial.tests, result.order)

  var line = pricer.timeline(order)
  loop {
    total_before = line.total()
    for middle in 1..line.order.size {
      swap = pricer.best_swap(line, middle) else continue
      proof swaps.allowed_swap_can_run(pricer.trial.tests, line.order, swap)
      line = pricer.timeline(swap.applied_to(line.order))
    }

    if line.total() >= total_before { return line }
  }
}

// Makes a few random swaps, to get away from an order that no single swap improves.
fn shake(trial: Trial, take order: List<TestId>, edit rng: random.Rng) -> List<TestId> {
  proved require can_run(trial.tests, order)
  claim can_run(trial.tests, result)

  for _ in 0..3 {
    cuts = List.filled_by(3, _ => rng.between(0, order.size)).sorted()
    swap = Swap { start: cuts[0], middle: cuts[1], end: cuts[2] }
    proof swaps.swap_keeps_each_test(trial.tests, order, swap)
    order = swap.applied_to(order)
  }

  suite.runnable_order(trial.tests, order)
}

// Returns an order that takes no longer than `start`.
pub fn improve(trial: Trial, start: [TestId], restart_limit: Int = max_restarts) -> List<TestId> {
  proved require can_run(trial.tests, start)
  claim can_run(trial.tests, result)

  pricer = Pricer(trial)
  work_per_restart = start.size.pow(3) + 100 * start.size * pricer.failure_count()

  var best = settle(pricer, start), rng = random.new(1)
  for _ in 0..min(restart_limit, work_budget / work_per_restart) {
    candidate = settle(pricer, shake(trial, best.order, edit rng))
    if candidate.total() < best.total() { best = candidate }
  }

  best.order
}
