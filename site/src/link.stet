// A person's line and name as a short code, which travels in a link after the #. So it's never
// sent to a server.
import codec
import unicode
import ./fruit { Fruit, Level }
import ./line { Line, Weights }

pub const marker = "line="

// The field for a name takes this many characters, and each of them fits in three bytes.
pub const max_name_length = 24
const max_name_bytes = 3 * max_name_length

pub type Name = Text where it.size <= max_name_bytes

pub fn tidy_name(typed: Str) -> Name { unicode.trim(typed).first_bytes(max_name_bytes) }

pub data Sorter { name: Name, line: Line }

pub fn encode(sorter: Sorter) -> Text { codec.base64_url(to_bytes(sorter)) }

pub fn decode(code: Str) -> Sorter? {
  from_bytes(try codec.from_base64_exact(code, codec.base64_url_safe))
}

pub proof fn a_link_carries_its_line_exactly(sorter: Sorter) {
  claim decode(encode(sorter)) == some(sorter)

  codec.base64_round_trip(to_bytes(sorter), codec.base64_url_safe)
}

// Finds the first whole code in a link, even one that was pasted with other words around it.
pub fn find_in(text: Str) -> Sorter? {
  // The text may come from anyone.
  claim never panics
  claim terminates

  for rest in text.split_text(marker)[1..] {
    code = rest.first_bytes(rest.bytes.skip(0, code_characters))
    if decode(code) is some(sorter) { return sorter }
  }

  none
}

const code_characters = ascii_set_where(c => c is 'a'..='z' | 'A'..='Z' | '0'..='9' | '-' | '_')

// There are four weights, four levels, and the name's size, which shows up a link that's cut short.
const header_size = 9

fn to_bytes(sorter: Sorter) -> List<u8> {
  (weights, pivot) = (sorter.line.weights, sorter.line.pivot)
  var bytes: List<u8> = [
    u8(weights.shape + 100), u8(weights.size + 100), u8(weights.color + 100),
    u8(weights.rind + 100),
    u8(pivot.shape), u8(pivot.size), u8(pivot.color), u8(pivot.rind),
    u8(sorter.name.size),
  ]

  bytes.extend(sorter.name)
  bytes
}

fn from_bytes(bytes: [u8]) -> Sorter? {
  if bytes.size < header_size or bytes.size != header_size + Int(bytes[8]) { return none }
  weights = try weights_from(bytes[..4])
  pivot = Fruit {
    shape: try Level.of(bytes[4]),
    size: try Level.of(bytes[5]),
    color: try Level.of(bytes[6]),
    rind: try Level.of(bytes[7]),
  }

  Sorter { name: try Name.of(try bytes[header_size..].utf8()), line: Line { weights, pivot } }
}

fn weights_from(bytes: [u8]) -> Weights? {
  (shape, size, color, rind) =
    (Int(bytes[0]) - 100, Int(bytes[1]) - 100, Int(bytes[2]) - 100, Int(bytes[3]) - 100)
  if shape.abs() + size.abs() + color.abs() + rind.abs() != 100 { return none }
  Weights { shape, size, color, rind }
}
