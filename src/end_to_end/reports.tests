// Compares a report with one that's kept in reports/, and picks out the parts that a test is about.
import server/scenarios { CommandResult, run_command }

const kept_reports = embed "reports/"

pub type Report { text: Text }

// The command has to succeed, and to print just what's in the named file.
pub fn expect_report(arguments: Str, file_name: Str) -> Report {
  (_, bytes) = kept_reports.first_where(((name, _)) => name == file_name) else panic("it's kept")
  text = bytes.utf8() else panic("a report is text")
  expect run_command(arguments) == CommandResult { stdout: text }
  Report { text }
}

fn Report.section(self, at: Int) -> List<Text> {
  section = @text.split_text("\n\n").get(at) else panic("a report has four sections")
  section.lines().map(line => copy line)
}

fn cells(row: Str) -> List<Text> {
  row.split_text("  ").map(cell => copy cell.trim()).filter(cell => cell != "")
}

fn column(table: [Text], heading: Str) -> List<Text> {
  at = cells(table[1]).find(heading) else panic("it's a heading")
  table[2..].map(row => cells(row)[at])
}

pub fn Report.old_column(self, heading: Str) -> List<Text> { column(@section(0), heading) }

pub fn Report.old_order(self) -> List<Text> { @old_column("Test") }

pub fn Report.new_order(self) -> List<Text> { column(@section(1), "Test") }

// The old order's figure and the new one's, if the totals have that row.
pub fn Report.totals(self, label: Str) -> (Text, Text)? {
  row = cells(try @section(2).first_where(line => line.starts_with(label)))
  (row[1], row[2])
}

pub fn Report.keeps_old_order(self) -> Bool { @section(3)[0].starts_with("Keep the old order.") }

pub fn Report.moves(self) -> List<Text> { @section(3)[1..] }
