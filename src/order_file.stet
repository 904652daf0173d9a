// Saves an order, in the form that input.parse_order reads.
import io
import ./suite { Test, TestId }

// A name has no line break. csv.Writer isn't used, as it quotes some cells for other programs'
// sake.
fn cell_of(name: Str) -> Text {
  if name.has(',') or name.has('"') { "\"{name.replace("\"", "\"\"")}\"" } else { name }
}

pub fn text_of(tests: [Test], order: [TestId]) -> Text {
  var text = "test\n"
  for id in order { text.add("{cell_of(tests[id].name)}\n") }
  text
}

pub fn save(path: Path, tests: [Test], order: [TestId]) { io.save(path, text_of(tests, order)) }
