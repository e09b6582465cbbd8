import ./fruit { Level, blend }
import ./line { Weights }

fn by_rind(from: Level) -> Line {
  Line { weights: Weights { shape: 0, size: 0, color: 0, rind: 100 }, pivot: blend(from) }
}

test "a link is the player's own only while they have its line, and the device" {
  sent = Sorter { name: "Pa", line: by_rind(30) }
  var book = Book { name: "Pat" }
  expect not book.is_own(sent, sent.line)
  book.note_sent(sent)
  expect book.is_own(sent, sent.line)
  expect not book.is_own(sent, by_rind(40)) and not book.is_own(sent, none)
  book.step_aside(sent.line)
  expect not book.is_own(sent, sent.line)
}
