// Writes a plan for a person to read.
import unicode
import ./comparison { Comparison }
import ./exact_search
import ./moves { Move }
import ./plan { Plan }
import ./replay { Replay }
import ./suite { Minutes }
import ./trial { Trial }

type Hours = Decimal(2)
type Percent = Decimal(1)

fn minutes_text(time: Minutes) -> Text { time.text().without_trailing_zeros().with_commas() }

fn hours_text(time: Minutes) -> Text {
  hours = Hours.from_ratio(time.units, 60_000, :half_up) else panic("hours are fewer than minutes")
  hours.text().with_commas()
}

fn order_table(trial: Trial, replay: Replay) -> Text {
  var rows: List<List<Text>> = [["#", "Test", "Minutes", "Celsius", "Fails", "Rejects"]]
  for at, id in replay.order {
    test = trial.tests[id]
    rows.push([
      "{at + 1}",
      test.name,
      minutes_text(test.minutes),
      "{test.celsius}",
      trial.drives.count(drive => drive.failed.has(id)).with_commas(),
      replay.visits.count(visit => visit.rejected_by == id).with_commas(),
    ])
  }

  unicode.format_table(rows, [:right, :left, :right, :right, :right, :right])
}

fn totals_row(label: Str, comparison: Comparison, cell: fn(Replay) -> Text) -> List<Text> {
  [label, cell(comparison.before), cell(comparison.after)]
}

fn count_passing(replay: Replay) -> Int { replay.visits.count(visit => visit.rejected_by is none) }

fn totals_table(comparison: Comparison) -> Text {
  var rows: List<List<Text>> = [
    ["", "Old order", "New order"],
    totals_row("Drives tested", comparison, replay => replay.visits.size.with_commas()),
  ]

  with_skip = comparison.trial.drives.count(drive => not drive.skipped.is_empty())
  if with_skip > 0 {
    rows.push(totals_row("Drives with a skip", comparison, _ => with_skip.with_commas()))
  }

  rows += [
    totals_row("Drives passed", comparison, replay => count_passing(replay).with_commas()),
    totals_row("Minutes testing", comparison, replay => minutes_text(replay.testing)),
    totals_row("Minutes changing temperature", comparison, replay => minutes_text(replay.ramping)),
    totals_row("Total minutes", comparison, replay => minutes_text(replay.total())),
    totals_row("Slot hours", comparison, replay => hours_text(replay.total())),
  ]
  unicode.format_table(rows, [:left, :right, :right])
}

fn recommendation(comparison: Comparison) -> Text {
  claim result.starts_with("Use the new order.") == comparison.recommends_new_order()

  if not comparison.recommends_new_order() {
    return "Keep the old order. The new one takes no fewer minutes on these results."
  }

  saved = comparison.before.total() - comparison.after.total()
  share = Percent.units(1000).mul_div_decimal(saved, comparison.before.total(), :half_up)
    else panic("the saving is a part of the old total")
  amount = "{hours_text(saved)} slot hours ({minutes_text(saved)} min, {share}%)"
  "Use the new order. It saves {amount} on these results."
}

fn move_line(trial: Trial, move: Move) -> Text {
  name = trial.tests[move.test].name
  after = move.after else return "Move \"{name}\" to the start.\n"
  "Move \"{name}\" to just after \"{trial.tests[after].name}\".\n"
}

pub fn render(plan: Plan) -> Text {
  comparison = plan.comparison
  old_title = match plan.old_source {
    :sorted => "by failures per minute"
    :adjusted => "by failures per minute, with prerequisites brought forward"
    :current => "the one that the floor runs now"
  }

  new_title = if plan.move_limit is some(limit) {
    certainty = if plan.is_best_possible { "possible" } else { "found" }
    "the quickest {certainty} within the move limit of {limit}"
  } else if plan.is_best_possible {
    "the quickest possible for these drives"
  } else {
    "the quickest found (with over {exact_search.max_tests} tests, there may be a quicker one)"
  }

  move_lines = plan.moves.map(move => move_line(comparison.trial, move)).join("")
  sections: List<Text> = [
    "Old order: {old_title}\n{order_table(comparison.trial, comparison.before)}",
    "New order: {new_title}\n{order_table(comparison.trial, comparison.after)}",
    totals_table(comparison),
    "{recommendation(comparison)}\n{move_lines}",
  ]
  sections.join("\n")
}
