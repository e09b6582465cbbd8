// A specimen, the four ways in which it varies, and the two things that it can be called.
import json { Json }

pub const top_level = 100

// How far one feature has turned. A greengrocer's lemon has 0 in all four, and a melon has 100.
pub type Level = Int where 0 <= it <= top_level

pub table Feature | title: Str | low: Str  | high: Str {
  shape           | "Shape"    | "pointed" | "round"
  size            | "Size"     | "small"   | "large"
  color           | "Color"    | "yellow"  | "green"
  rind            | "Rind"     | "dimpled" | "striped"
}

pub table Label | title: Str {
  lemon         | "Lemon"
  melon         | "Melon"
}

pub Label is Json

pub data Fruit { shape: Level, size: Level, color: Level, rind: Level }
pub Fruit is Json

// The fruit that has turned equally far in every feature.
pub fn blend(level: Level) -> Fruit {
  Fruit { shape: level, size: level, color: level, rind: level }
}

pub fn Fruit.level(self, feature: Feature) -> Level {
  match feature {
    :shape => @shape
    :size => @size
    :color => @color
    :rind => @rind
  }
}

pub fn Fruit.set(edit self, feature: Feature, level: Level) {
  match feature {
    :shape => @shape = level
    :size => @size = level
    :color => @color = level
    :rind => @rind = level
  }
}

// How unlike two fruit look, as the square of the distance between them.
pub fn Fruit.difference(self, other: Fruit) -> Int {
  claim result
    == (@shape - other.shape) * (@shape - other.shape)
      + (@size - other.size) * (@size - other.size)
      + (@color - other.color) * (@color - other.color)
      + (@rind - other.rind) * (@rind - other.rind)

  Feature.all.sum(feature => (@level(feature) - other.level(feature)).pow(2))
}

// How unlike the most similar of the others this fruit looks.
pub fn Fruit.novelty(self, others: [Fruit]) -> Int {
  claim if others.has(self) { result == 0 }

  others.map(other => @difference(other)).min() else Int.max_value()
}
