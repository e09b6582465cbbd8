// A person's line and name, or a whole group's, as a code that travels in a link after the #. So
// it's never sent to a server.
import codec
import json { Json }
import unicode
import ./fruit { Fruit, Level }
import ./group_code
import ./line { Line, Weights }

pub const marker = "line="

// The field for a name takes this many characters, and each of them fits in three bytes.
pub const max_name_length = 24
const max_name_bytes = 3 * max_name_length

pub type Name = Text where it.size <= max_name_bytes

pub fn tidy_name(typed: Str) -> Name { unicode.trim(typed).first_bytes(max_name_bytes) }

pub data Sorter { name: Name, line: Line }
pub Sorter is Json

// A code's bytes begin with a header: four weights, four levels, and then the name's size, which
// shows up a link that's cut short. The name follows.
const name_size_at = 8
const header_size = name_size_at + 1

pub fn encode(sorter: Sorter) -> Text { codec.base64_url(to_bytes(sorter)) }

pub fn decode(code: Str) -> Sorter? {
  from_bytes(try codec.from_base64_exact(code, codec.base64_url_safe))
}

pub proof fn a_link_carries_its_line_exactly(sorter: Sorter) {
  claim decode(encode(sorter)) == some(sorter)

  codec.base64_round_trip(to_bytes(sorter), codec.base64_url_safe)
}

// The people in a text's whole links, in order and each once, and how many links were cut short.
pub data Found { sorters: List<Sorter>, cut_count: Int }

// The links may have any other words around them.
pub fn find_in(text: Str) -> Found {
  // The text may come from anyone.
  claim never panics
  claim terminates

  var sorters = Set<Sorter>(), cut_count = 0
  parts = text.split_text(marker)
  for i in 1..parts.size {
    if read_link(parts[i]) is some(sent) {
      for sorter in sent { sorters.add(sorter) }
    } else if parts[i - 1].ends_with("#") {
      // Without the #, it's only a word such as "deadline=".
      cut_count += 1
    }
  }

  Found { sorters: sorters.keys(), cut_count }
}

pub fn read_link(text: Str) -> List<Sorter>? {
  // Whoever is found, the text begins with exactly their code.
  claim if result is some(sorters) {
    (sorters.size == 1 and text.starts_with(encode(sorters[0])))
      or (1 <= sorters.size <= group_code.max_people
        and text.starts_with(group_code.encode(sorters)))
  }

  if group_code.is_at_start(text) { return group_code.read_at_start(text) }
  [try read_at_start(text)]
}

// A code may hold _ and -, and so may the words after it, so only its header says where it ends.
pub fn read_at_start(text: Str) -> Sorter? {
  // Whoever is found, the text begins with exactly their code.
  claim if result is some(sorter) { text.starts_with(encode(sorter)) }

  header =
    try codec.from_base64_exact(text.first_bytes(code_size(header_size)), codec.base64_url_safe)
  end = code_size(header_size + Int(try header.get(name_size_at)))

  if runs_on(text, end) { return none }
  decode(text.first_bytes(end))
}

// A word that runs on past the end of a code may be standing in for a part that was cut off.
pub fn runs_on(text: Str, end: Int) -> Bool {
  text.bytes.get(end) is some('a'..='z' | 'A'..='Z' | '0'..='9')
}

pub proof fn a_dash_or_underscore_spoils_no_code(sorter: Sorter, text: Str) {
  require text.starts_with(encode(sorter))
  require text.bytes.get(encode(sorter).size) is none | some('_' | '-')
  claim read_at_start(text) == some(sorter)
  claim read_link(text) is some([found]) and found == sorter

  bytes = to_bytes(sorter)
  header = codec.base64_encoded(bytes[..header_size], codec.base64_url_safe)
  a_header_is_coded_alone(bytes)
  codec.base64_round_trip(bytes[..header_size], codec.base64_url_safe)
  prove text.first_bytes(code_size(header_size)) == header

  // So it's never taken for a group's code.
  prove not group_code.is_at_start(header)
}

// The header is a whole number of base64's groups, so what follows can't change its characters.
proof fn a_header_is_coded_alone(bytes: [u8]) {
  require header_size <= bytes.size <= header_size + max_name_bytes

  spec whole = codec.base64_encoded(bytes, codec.base64_url_safe)
  spec header = codec.base64_encoded(bytes[..header_size], codec.base64_url_safe)
  claim whole.starts_with(header)

  prove every k in 0..code_size(header_size) { whole[k] == header[k] }
}

// Each character of a code holds six bits.
fn code_size(byte_count: Int) -> Int { (byte_count * 8).ceil_div(6) }

fn to_bytes(sorter: Sorter) -> List<u8> {
  (weights, pivot) = (sorter.line.weights, sorter.line.pivot)
  var bytes: List<u8> = [
    u8(weights.shape + 100), u8(weights.size + 100), u8(weights.color + 100),
    u8(weights.rind + 100),
    u8(pivot.shape), u8(pivot.size), u8(pivot.color), u8(pivot.rind),
    u8(sorter.name.size),
  ]

  bytes.extend(sorter.name)
  bytes
}

fn from_bytes(bytes: [u8]) -> Sorter? {
  if bytes.size < header_size or bytes.size != header_size + Int(bytes[name_size_at]) {
    return none
  }

  weights = try weights_from(bytes[..4])
  pivot = Fruit {
    shape: try Level.of(bytes[4]),
    size: try Level.of(bytes[5]),
    color: try Level.of(bytes[6]),
    rind: try Level.of(bytes[7]),
  }

  Sorter { name: try Name.of(try bytes[header_size..].utf8()), line: Line { weights, pivot } }
}

fn weights_from(bytes: [u8]) -> Weights? {
  (shape, size, color, rind) =
    (Int(bytes[0]) - 100, Int(bytes[1]) - 100, Int(bytes[2]) - 100, Int(bytes[3]) - 100)
  if shape.abs() + size.abs() + color.abs() + rind.abs() != 100 { return none }
  Weights { shape, size, color, rind }
}
