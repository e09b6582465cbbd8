// Puts a fruit into words, for captions and for people who can't see the picture.
import ./fruit { Feature, Fruit, Level }

table grades(feature: Feature) -> [Str; 5] {
  :shape => ["pointed", "tapered", "oval", "plump", "round"]
  :size  => ["tiny", "smallish", "middling", "largish", "huge"]
  :color => ["yellow", "greenish yellow", "lime", "light green", "deep green"]
  :rind  => ["dimpled", "faintly lined", "half striped", "mostly striped", "boldly striped"]
}

pub fn grade(feature: Feature, level: Level) -> Str { grades(feature)[min(level / 20, 4)] }

pub fn describe(fruit: Fruit) -> Text {
  [shape, size, color, rind] = Feature.all.map(feature => grade(feature, fruit.level(feature)))
    else panic("there are four features")
  "{size}, {shape}, {color} and {rind}"
}

// What the grocer's scale reads. It goes by size alone, and so gives no hint about anything else.
pub fn grams(fruit: Fruit) -> Int {
  (9.0 * 30.0.pow(F64(fruit.size) / 100.0)).round().to_int_clamped() * 10
}

expect describe(Fruit { shape: 19, size: 100, color: 40, rind: 79 })
  == "huge, pointed, lime and mostly striped"

expect [0, 50, 100].map(level => grams(fruit.blend(level))) == [90, 490, 2700]
