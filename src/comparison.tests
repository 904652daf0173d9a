import ./samples { at_room, trial_of }
import ./suite { Test, TestMinutes }

fn is_swap_recommended(trial: Trial) -> Bool {
  comparison = Comparison.of(trial, [0, 1], [1, 0]) else panic("both orders can run")
  comparison.recommends_new_order()
}

test "the smallest saving is recommended, but a tie or a loss isn't" {
  expect is_swap_recommended(trial_of([at_room(5), at_room(4.999)], [[0, 1]]))
  expect not is_swap_recommended(trial_of([at_room(5), at_room(5)], [[0, 1]]))
  expect not is_swap_recommended(trial_of([at_room(5), at_room(5.001)], [[0, 1]]))
}

test "an order that isn't quicker takes no moves, and can give way to the old one" {
  (units, is_quicker) = each((4999, true), (5000, false), (5001, false))
  trial = trial_of([at_room(5), at_room(TestMinutes.units(units))], [[0, 1]])
  var comparison = Comparison.of(trial, [0, 1], [1, 0]) else panic("both orders can run")
  expect comparison.recommended_moves().size == Int(is_quicker)

  comparison.keep_old_order_unless_beaten()
  expect comparison.after == Replay.of(trial, if is_quicker { [1, 0] } else { [0, 1] })
}

test "a saving in tests that's lost in changing temperature isn't recommended" {
  hot = Test { ..at_room(1), celsius: 60 }
  expect not is_swap_recommended(trial_of([at_room(30), hot], [[0, 1]]))
}

test "an order that can't run isn't compared, however quick it is" {
  trial = trial_of([at_room(50), Test { ..at_room(1), prerequisites: [0] }], [[1]])
  expect Comparison.of(trial, [0, 1], [1, 0]) is none
  expect Comparison.of(trial, [1, 0], [0, 1]) is none
  expect Comparison.of(trial, [0, 1], [0]) is none
}
