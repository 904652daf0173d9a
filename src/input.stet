// What the readers of the tests, the results and an order have in common. Each refuses anything
// that's missing or unclear, since a guess could let a bad drive through.
import csv
import unicode

pub data Invalid { message: Text }

pub Invalid is Shown {
  fn text(self) -> Text { @message }
}

pub fn on_line(line: Int, message: Str) -> Invalid { Invalid { message: "line {line}: {message}" } }

// Pasted text can bring no-break spaces and invisible marks with it, which would hide a repeat.
pub fn trim(cell: Str) -> Str {
  unicode.trim_where(cell, c => c.is_space() or unicode.is_default_ignorable(c))
}

pub fn trim_headings(edit reader: csv.Reader) { reader.rename_columns(name => trim(name)) }

pub fn open_table(text: Str) -> csv.Reader {
  var reader = csv.named_reader(text, ',')
  trim_headings(edit reader)
  reader
}
