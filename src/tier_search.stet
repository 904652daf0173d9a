// Searches for a quick order at each number of moves from the old one.
//
// It sorts orders into tiers by their number of moves, and goes up and down the tiers, trying the
// swaps of the quickest order that's waiting in each. A swap moves a whole block, such as the hot
// tests. Times here are in thousandths of a minute.
import ./moves { find_staying }
import ./suite { Test, TestId, can_run }
import ./swaps { Pricer, Swap }
import ./trial { Trial }

// The search is limited by an estimate of its work and not by the clock, so the answer repeats.
// Whatever the work, it's assured of enough visits to go up and down the tiers of 60 tests.
const work_budget = 1_000_000_000
const assured_visits = 120
const max_passes = 100

// Work is counted in steps of the loop that prices swaps. Two other jobs cost far more for each
// item, as they sort, search and allocate, so they have rough weights. These decide where a long
// search stops, so changing one changes the orders that it finds.
const work_per_offered_test = 100     // To build an order, count its moves and look it up.
const work_per_laid_out_failure = 50  // To sort the failures by position, for a timeline.

// Raising these two made the search slower, and its orders hardly any quicker.
const max_waiting = 8
const max_carried = 30

// A visit prices about size² swaps for each test that it may carry. With over 500 tests or so it
// carries fewer, or the assured visits would take far longer than the search with no limit.
const swaps_per_visit = 8_000_000

fn carry_limit(test_count: Size) -> Size {
  (swaps_per_visit / test_count.pow(2)).clamp(1, max_carried)
}

data Candidate { order: List<TestId>, stays: List<Bool>, total: Int }

fn Candidate.beats(self, other: read Candidate?) -> Bool {
  if other is some(known) { @total < known.total } else { true }
}

// The orders that are the same number of moves from the old one.
data Tier {
  quickest: Candidate? = none,
  waiting: List<Candidate> = [],  // The quickest is first.
}

spec fn Tier.is_sound(self, tests: [Test]) -> Bool {
  (if @quickest is some(best) { can_run(tests, best.order) })
    and every candidate in @waiting { can_run(tests, candidate.order) }
}

fn Tier.has_room_for(self, total: Int) -> Bool {
  @waiting.size < max_waiting or total < @waiting[max_waiting - 1].total
}

fn Tier.add(edit self, candidate: Candidate) {
  if candidate.beats(@quickest) { @quickest = candidate }
  @waiting.retain(other => other.stays != candidate.stays)
  @waiting.insert(@waiting.partition_point(other => other.total <= candidate.total), candidate)
  @waiting.truncate(max_waiting)
}

type Pool {
  tests: [Test],
  old_order: [TestId],
  tiers: List<Tier>,
  least_totals: Map<List<Bool>, Int> = Map(),  // By which tests stay.
  work: Int = 0,
}
  claim can_run(@tests, @old_order) and every tier in @tiers { tier.is_sound(@tests) }

// Only the quickest way to move each set of tests is kept, so a tier doesn't fill with near copies.
fn Pool.offer(edit self, order: [TestId], total: Int) {
  proved require can_run(@tests, order)
  claim @tests == old @tests

  proof moves.runnable_orders_have_same_tests(@tests, @old_order, order)
  @work += work_per_offered_test * order.size
  stays = find_staying(@old_order, order)
  edit tier = @tiers.get(stays.count(is_staying => not is_staying)) else return
  if not tier.has_room_for(total) { return }
  if @least_totals.get(stays) is some(least) and least <= total { return }

  @least_totals[stays] = total
  tier.add(Candidate { order, stays, total })
}

fn Pool.has_room_for(self, move_count: Int, total: Int) -> Bool {
  @tiers.get(move_count) is some(tier) and tier.has_room_for(total)
}

// For each position, and the end, how many of the tests before it stay.
fn count_staying_before(order: [TestId], stays: [Bool]) -> List<Int> {
  var counts: List<Int> = [0]
  for at, id in order { counts.push(counts[at] + Int(stays[id])) }
  counts
}

// A swap, seen as carrying its shorter block, which is at from..to, past the other one.
data Carry { from: Int, to: Int, destination: Int }

fn Carry.of(swap: Swap) -> Carry {
  if swap.middle - swap.start <= swap.end - swap.middle {
    Carry { from: swap.start, to: swap.middle, destination: swap.end }
  } else {
    Carry { from: swap.middle, to: swap.end, destination: swap.start }
  }
}

// Where a candidate's tests are among those that stay. A gap is numbered by how many are before it.
data Gaps {
  current: List<Int>,  // By position, and one for the end.
  former: List<Int?>,  // By position, the gap that a test had in the old order, if it has moved.
}

fn Gaps.of(candidate: Candidate, old_order: [TestId]) -> Gaps {
  proved require old_order.all_distinct(id => id)

  old_gaps = count_staying_before(old_order, candidate.stays)
  old_position = suite.positions_by_test(old_order)
  Gaps {
    current: count_staying_before(candidate.order, candidate.stays),
    former: candidate.order.map(id => if candidate.stays[id] {
      none
    } else {
      some(old_gaps[old_position[id]])
    }),
  }
}

// Each carried test that had stayed costs a move.
fn Gaps.count_uprooted(self, carry: Carry) -> Int { @current[carry.to] - @current[carry.from] }

// Each one that's carried back to its old gap saves a move.
fn Gaps.count_returned(self, carry: Carry) -> Int {
  @former[carry.from..carry.to].count(gap => gap == @current[carry.destination])
}

// Estimates the moves of the order that a swap gives, from the `move_count` before it. Returns none
// if that order, which takes `total`, isn't worth offering.
fn Pool.estimate_moves(self, gaps: Gaps, move_count: Int, swap: Swap, total: Int) -> Int? {
  carry = Carry.of(swap)
  uprooted = gaps.count_uprooted(carry)

  // Most swaps would find no room even if all their moved tests returned, so those aren't counted.
  already_moved = carry.to - carry.from - uprooted
  if not @has_room_for(move_count + uprooted - already_moved, total) { return none }

  returned = gaps.count_returned(carry)
  if uprooted == 0 and returned == 0 and swap.saving <= 0 { return none }  // It's a near copy.

  estimate = move_count + uprooted - returned
  if @has_room_for(estimate, total) { estimate } else { none }
}

// Offers the orders that are one swap from this one. Counting the moves of them all would be slow,
// so it picks the promising ones by an estimate.
fn Pool.offer_swaps(edit self, pricer: Pricer, candidate: Candidate, move_count: Int) {
  proved require pricer.trial.tests == @tests and can_run(@tests, candidate.order)
  claim @tests == old @tests

  proof suite.once_means_no_gap_or_repeat(@tests, @old_order)
  (line, gaps) = (pricer.timeline(candidate.order), Gaps.of(candidate, @old_order))

  // There are about size³ swaps, and the failures are laid out once and read for each `middle`.
  size = line.order.size
  @work += size.pow(3) + (work_per_laid_out_failure + size) * pricer.failure_count()
  for middle in 1..size {
    var promising = List<(Swap, Int)>()
    pricer.for_each_swap(line, middle, carry_limit(size), swap => {
      invariant every pair in promising { pair.0.is_allowed(@tests, line.order) }

      if @estimate_moves(gaps, move_count, swap, line.total() - swap.saving) is some(estimate) {
        promising.push((swap, estimate))
      }
    })

    for (swap, estimate) in promising {
      total = line.total() - swap.saving
      if not @has_room_for(estimate, total) { continue }  // The earlier ones have filled its tier.

      proof swaps.allowed_swap_can_run(@tests, line.order, swap)
      @offer(swap.applied_to(line.order), total)
    }
  }
}

// Returns the old order, and then orders that each take more moves and less time than the last.
// None takes more moves than the farthest seed, and each seed is matched or beaten.
pub fn trade_offs(
  trial: Trial,
  old_order: [TestId],
  seeds: [List<TestId>],
  pass_limit: Int = max_passes,
) -> List<List<TestId>> {
  proved require can_run(trial.tests, old_order)
    and every seed in seeds { can_run(trial.tests, seed) }
  claim every order in result { can_run(trial.tests, order) }

  prove every seed in seeds { moves.are_same_tests(old_order, seed) } by {
    moves.runnable_orders_have_same_tests(trial.tests, old_order, seed)
  }

  pricer = Pricer(trial)
  top = seeds.map(seed => moves.between(old_order, seed).size).max() else 0
  var pool = Pool { tests: trial.tests, old_order, tiers: List.filled(top + 1, Tier {}) }
  pool.offer(old_order, pricer.timeline(old_order).total())
  for seed in seeds { pool.offer(seed, pricer.timeline(seed).total()) }

  round_trip = List.filled_by(2 * (top + 1), step => min(step, 2 * top + 1 - step))
  for visit in 0..pass_limit * (top + 1) {
    if pool.work > work_budget and visit >= min(round_trip.size, assured_visits) { break }

    move_count = round_trip[visit % round_trip.size]
    if pool.tiers[move_count].waiting.is_empty() { continue }
    candidate = pool.tiers[move_count].waiting.remove(0)
    pool.offer_swaps(pricer, candidate, move_count)
  }

  var kept = List<Candidate>()
  for tier in pool.tiers {
    invariant every candidate in kept { can_run(trial.tests, candidate.order) }

    if tier.quickest is some(found) and found.beats(kept.last()) { kept.push(found) }
  }

  kept.map(candidate => candidate.order)
}
