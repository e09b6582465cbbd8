// What there is to say about a finished game. It describes a line, and never grades one.
import ./fruit { Feature, Fruit, Label }
import ./game { Call }
import ./line { Line, Weights, step }
import ./schedule { repeated_turn }
import ./specimens

// The features from the one that counts most to the one that counts least.
pub fn ranked(weights: Weights) -> List<Feature> {
  Feature.all.sorted_by(feature => -weights.weight(feature).abs())
}

pub fn headline(weights: Weights) -> Text {
  [first, second, ..] = ranked(weights) else panic("there are four features")
  share = weights.weight(first).abs()
  if share >= 55 { return "You go by {first.name}" }
  if share + weights.weight(second).abs() >= 68 {
    return "You go by {first.name} and {second.name}"
  }

  "You weigh a bit of everything"
}

// The label that every call gave, if there was only one.
pub fn only_label(calls: [Call]) -> Label? {
  claim if result is some(label) {
    every call in calls { call.answer == label }
  } else {
    calls.any(call => call.answer == :lemon) and calls.any(call => call.answer == :melon)
  }

  Label.all.first_where(label => calls.all(call => call.answer == label))
}

// How many of the calls the line would have made too.
pub fn matched(line: Line, calls: [Call]) -> Int {
  claim result == calls.count(call => {
    lean = line.lean(call.question.fruit)
    if call.answer == :melon { lean > 0 } else { lean < 0 }
  })

  calls.count(call => line.label(call.question.fruit) == some(call.answer))
}

pub data Repeat { fruit: Fruit, first: Label, second: Label }

pub fn Repeat.is_steady(self) -> Bool { @first == @second }

pub fn repeats(calls: [Call]) -> List<Repeat> {
  claim result.size == range_list(0, calls.size).count(turn => repeated_turn(turn) is not none)
  claim every turn in 0..calls.size {
    if repeated_turn(turn) is some(earlier) {
      any repeat in result {
        repeat.fruit == calls[turn].question.fruit
          and repeat.first == calls[earlier].answer
          and repeat.second == calls[turn].answer
      }
    }
  }

  var found = List<Repeat>()
  for turn, call in calls {
    earlier = repeated_turn(turn) else continue
    found.push(Repeat {
      fruit: call.question.fruit,
      first: calls[earlier].answer,
      second: call.answer,
    })
  }

  found
}

// Up to four more fruit on the line, give or take a level, that look as unlike each other as they
// can. A line at the very end of the stall seldom has any.
pub fn cousins(line: Line) -> List<Fruit> {
  claim every cousin in result { line.distance(cousin) < step }

  level = line.weights.score(line.pivot)
  candidates = specimens.corners().map(corner => line.weights.slide(corner, level))
  specimens.varied(candidates.filter(it => line.distance(it) < step), [line.pivot], 4)
}
