// Saves an order, in the form that input.parse_order reads.
import io
import ./suite { Test, TestId }

// A name has no line break. csv.Writer isn't used, as it quotes some cells for other programs'
// sake.
fn cell_of(name: Str) -> Text {
  if name.has(',') or name.has('"') { "\"{name.replace("\"", "\"\"")}\"" } else { name }
}

pub fn text_of(tests: [Test], order: [TestId]) -> Text {
  var text = "test\n"
  for id in order { text.add("{cell_of(tests[id].name)}\n") }
  text
}

// A pipe or a device has none, and reading one could wait forever.
fn contents(path: Path) -> List<u8>? {
  if io.stat(path)?.kind == :file { io.read(path) } else { none }
}

// A save's last step, which syncs the folder, can fail after the file has been replaced. Returns
// false if that can't be undone.
fn undo_save(path: Path, before: List<u8>?, saved: [u8]) -> Bool {
  if before == saved or contents(path) != saved { return true }
  if before is some(bytes) {
    io.save(path, bytes)
  } else if io.stat_no_follow(path)?.kind == :file {
    io.remove(path)
  } else {
    return false  // Removing a link would leave the file that was made behind it.
  }

  true
}

// If this fails, the file is as it was, unless the error is marked as `may_be_partly_done`.
pub fn save(path: Path, tests: [Test], order: [TestId]) {
  (text, before) = (text_of(tests, order), contents(path))
  io.save(path, text) catch e {
    is_undone = undo_save(path, before, text) catch _ { false }
    fail io.Error { ..e, may_be_partly_done: not is_undone }
  }
}
