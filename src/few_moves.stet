// Finds the quickest of all the orders within a few moves of the old one, by dynamic programming.
// It builds orders from the start, and each test that it adds either stays in its old sequence or
// costs a move. A set is an Int with a bit for each test, as in the exact search.
import ./exact_search { bits_of, count_survivors, set_of }
import ./suite { Celsius, Minutes, Test, TestId, can_run, is_good_start }
import ./trial { Trial }

// All that the rest of an order depends on.
data State {
  done: Int,
  celsius: Celsius,
  passed: Int,  // The old position after that of the last test that stayed.
  moves: Int,   // This includes the tests before `passed` that are still to be put back.
}

data Start { order: List<TestId>, time: Minutes }

spec fn are_good_starts(starts: Map<State, Start>, tests: [Test], size: Int) -> Bool {
  every state, start in starts {
    start.order.size == size
      and is_good_start(tests, start.order)
      and state.done == bits_of(start.order)
  }
}

fn keep_if_quicker(edit starts: Map<State, Start>, state: State, start: Start) {
  if starts.get(state) is some(known) and known.time <= start.time { return }
  starts[state] = start
}

// Among equally quick orders, returns one with the fewest moves.
pub fn best_order(trial: Trial, old_order: [TestId], limit: Size) -> List<TestId> {
  require trial.tests.size <= exact_search.max_tests
  proved require trial.is_valid() and can_run(trial.tests, old_order)
  claim can_run(trial.tests, result)

  survivors = count_survivors(trial)
  prerequisites = trial.tests.map(test => set_of(test.prerequisites))

  var starts = Map<State, Start>()
  starts[State { done: 0, celsius: trial.slot.room, passed: 0, moves: 0 }] = Start {
    order: [],
    time: 0,
  }

  for size in 0..old_order.size {
    invariant are_good_starts(starts, trial.tests, size)

    var longer = Map<State, Start>()
    for state, start in starts {
      invariant are_good_starts(longer, trial.tests, size + 1)

      for at, id in old_order {
        invariant are_good_starts(longer, trial.tests, size + 1)

        if (state.done & (1 << id)) != 0 or (prerequisites[id] & ~state.done) != 0 { continue }

        proof exact_search.open_means_ready(trial.tests, start.order, id)
        proof suite.ready_test_extends_start(trial.tests, start.order, id)
        prove (state.done | (1 << id)) == bits_of(start.order + [id])
        test = trial.tests[id]
        time = start.time + trial.slot.step(state.celsius, test) * survivors[state.done]
        next = State { ..state, done: state.done | (1 << id), celsius: test.celsius }
        ways: List<State> = if at < state.passed {
          [next]
        } else {
          skipped = old_order[state.passed..at].count(other => (state.done & (1 << other)) == 0)
          [
            State { ..next, passed: at + 1, moves: state.moves + skipped },
            State { ..next, moves: state.moves + 1 },
          ]
        }

        for way in ways {
          invariant are_good_starts(longer, trial.tests, size + 1)

          if way.moves > limit { continue }
          keep_if_quicker(edit longer, way, Start { order: copy start.order + [id], time })
        }
      }
    }

    starts = longer
  }

  finished = starts.entry_list()
  best = finished.min_by(entry => (entry.value.time, entry.key.moves))
    else panic("the old order is within any limit")
  proof suite.each_test_is_ready_in_turn(trial.tests, old_order, 0)
  proof suite.full_start_has_every_test(trial.tests, best.value.order)
  proof suite.full_start_can_run(trial.tests, best.value.order)
  best.value.order
}
