// The geometry of a drawn fruit, as SVG paths. A fruit lies along the x axis, around the origin.
import ./fruit { Fruit, Level, top_level }

const pi = 3.141592653589793
const golden_angle = 2.399963229728653
const pore_count = 130
const stripe_longitudes = [-1.32, -0.88, -0.44, 0.0, 0.44, 0.88, 1.32]

// The fruit is tipped up by this many degrees when it's drawn.
pub const tilt = 18.0

// What a measure that goes from `low` in a lemon to `high` in a melon is at this level.
pub fn between(low: F64, high: F64, level: Level) -> F64 {
  low + (high - low) * F64(level) / F64(top_level)
}

pub data Body { half_length: F64, half_width: F64, tip: F64 }

// A pointed fruit is longer and thinner by about the same factor, so shape isn't mistaken for size.
pub fn body_of(fruit: Fruit) -> Body {
  radius = between(40.0, 92.0, fruit.size)
  Body {
    half_length: radius * between(1.14, 1.0, fruit.shape),
    half_width: radius * between(0.78, 0.98, fruit.shape),
    tip: radius * between(0.21, 0.0, fruit.shape),
  }
}

// How far the tilted fruit reaches below its center.
pub fn Body.underside(self) -> F64 {
  (@half_length * tilt.to_radians().sin()).hypot(@half_width * tilt.to_radians().cos())
}

// A place on the visible half of the skin. `along` goes from 0 to pi between the two tips, and
// `around` from -pi/2 at the top edge to pi/2 at the bottom.
fn Body.point(self, along: F64, around: F64) -> Text {
  girth = along.sin()
  nearness_to_tip = (-(girth / 0.27).powi(2)).exp()
  x = -along.cos() * (@half_length + @tip * nearness_to_tip)
  y = @half_width * girth * around.clamp(-pi / 2.0, pi / 2.0).sin()
  "{x.to_fixed(1)} {y.to_fixed(1)}"
}

// A closed band from tip to tip. `edge` is given `along` and -1 or 1, and returns `around`.
fn Body.band(self, steps: Int, edge: fn(F64, F64) -> F64) -> Text {
  var points = List<Text>()
  for i in 0..2 * steps {
    (distance, side) = if i < steps { (i, -1.0) } else { (2 * steps - i, 1.0) }
    along = pi * F64(distance) / F64(steps)
    points.push(@point(along, edge(along, side)))
  }

  "M{points.join("L")}Z"
}

pub fn Body.outline(self) -> Text { @band(60, (_, side) => side * pi / 2.0) }

// Ragged stripes, which widen as the rind turns.
pub fn Body.stripes(self, rind: Level) -> Text {
  half_width = between(0.015, 0.115, rind)
  stripe_longitudes
    .map(longitude => {
      @band(36, (along, side) => {
        phase = longitude * 9.0 + side
        ragged = (along * 23.0 + phase).sin() + 0.7 * (along * 11.0 - phase * 2.0).sin()
        longitude + half_width * (side + 0.3 * ragged)
      })
    })
    .join("")
}

// Dots that are spread evenly over the skin, to be stroked with round caps.
pub fn Body.pores(self) -> Text {
  var path = ""
  for i in 0..pore_count {
    along = (0.96 - 1.92 * F64(i) / F64(pore_count)).acos()
    around = ((F64(i) * golden_angle).floor_mod(2.0 * pi) - pi) * 0.4
    path.add("M{@point(along, around)}h0")
  }

  path
}
