// The friends in the tests, with their lines and their links.
import random
import ./fruit { Fruit, Level, blend }
import ./line { Line, Weights }
import ./link

pub const page = "https://fruit.test/"

pub table Cast | code: Str {
  ann          | "ZGTIZDIyKDIDQW5u"  // A melon is a fruit whose color is over 40,
  bo           | "ZMhkZDI3MjICQm8"   // or whose size is over 55,
  cy           | "yGRkZC0yMjICQ3k"   // or whose shape is over 45,
  di           | "ZGQAZDIyKDICRGk"   // or whose color is under 40,
  ed           | "ZMhkZDI2MjICRWQ"   // or whose size is over 54.
  jo           | "ZGTIZDIyKDIDSm8_"  // This is Ann's very line.
}

pub fn Cast.line(self) -> Line { (link.decode(@code) else panic("the code isn't whole")).line }

pub fn by_rind(from: Level) -> Line {
  Line { weights: Weights { shape: 0, size: 0, color: 0, rind: 100 }, pivot: blend(from) }
}

// Lines of any tilt. They're in tens, so that they run right through much of the stock.
pub fn some_lines(seed: Int, count: Size) -> List<Line> {
  var rng = random.new(seed)
  List.filled_by(count, _ => {
    cuts = List.filled_by(3, _ => rng.below(11) * 10).sorted()
    sizes = [cuts[0], cuts[1] - cuts[0], cuts[2] - cuts[1], 100 - cuts[2]]
    w = sizes.map(size => if rng.chance(0.2) { -size } else { size })
    at = List.filled_by(4, _ => Level(rng.between(2, 8) * 10))
    Line {
      weights: Weights { shape: w[0], size: w[1], color: w[2], rind: w[3] },
      pivot: Fruit { shape: at[0], size: at[1], color: at[2], rind: at[3] },
    }
  })
}

pub fn links(people: [Cast]) -> Text { people.map(it => "{page}#line={it.code}").join(" ") }

pub fn link_of(name: Str, line: Line) -> Text {
  "{page}#line={link.encode(link.Sorter { name: link.tidy_name(name), line })}"
}

// A link can be pasted as it is, but a tab visits just this part of it.
pub fn path_in(address: Str) -> Text { "/#line={code_in(address)}" }

pub fn path_of(name: Str, line: Line) -> Text { path_in(link_of(name, line)) }

pub fn code_in(address: Str) -> Text {
  address.cut_text("#line=").1 else panic("the link has no code")
}
