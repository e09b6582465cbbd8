import ./fruit { Feature, blend }
import ./line { Weights }
import ./plain_fit { plain_fit }
import ./players { play, play_up_to }

test "any forty answers make a game of 36 different fruit, four repeats and ten guesses" (
  seed: u32,
  answers: u64,
) {
  played = play(seed, (_, turn) => ((answers >> turn) & 1) == 1)
  expect played.calls.size == 40
  expect Set.of(played.calls.map(call => call.question.fruit)).size == 36
  expect played.calls.count(call => call.question.guess is not none) == 10
}

test "the guessed fruit are from 5 to 12 levels from the line, so they're neither easy nor a toss" {
  for seed in 0..5 {
    calls = play(u32(seed), (fruit, _) => fruit.size + fruit.color > 100).calls
    for turn in 30..40 {
      expect 500 <= estimate(calls[..turn]).distance(calls[turn].question.fruit) <= 1200
    }
  }
}

test "an answer that's meant for another turn, or another fruit, is ignored" {
  var played = play_up_to(5)
  seen = played.next_fruit() else panic("the game is over")
  expect not played.answer(4, seen, :lemon) and not played.answer(6, seen, :lemon)
  expect not played.answer(5, blend(50), :lemon)
  expect played == play_up_to(5)
}

test "a call that's taken back brings its fruit back" {
  var played = play_up_to(12)
  played.take_back()
  expect played == play_up_to(11)
}

test "nothing is taken back at the start, or once the first guess is sealed" {
  for count in [0, 30, 31, 40] {
    var played = play_up_to(count)
    played.take_back()
    expect played == play_up_to(count)
  }
}

test "a game is saved and read back with its sealed guess" {
  expect json.try_decode<Game>(json.encode(play_up_to(33))) == some(play_up_to(33))
}

const private_lines = [
  Line {
    weights: Weights { shape: 10, size: 50, color: 30, rind: 10 },
    pivot: Fruit { shape: 50, size: 40, color: 45, rind: 50 },
  },
  Line {
    weights: Weights { shape: 0, size: 0, color: 0, rind: 100 },
    pivot: Fruit { shape: 50, size: 50, color: 50, rind: 30 },
  },
  Line {
    weights: Weights { shape: -40, size: 0, color: -35, rind: 25 },
    pivot: Fruit { shape: 60, size: 50, color: 60, rind: 45 },
  },
]

test "a steady player's line is found, and most of their calls are guessed" {
  for truth in private_lines {
    var hits = 0, weight_error = 0
    for seed in 0..20 {
      played = play(u32(seed), (fruit, _) => truth.lean(fruit) > 0)
      found = estimate(played.calls)
      hits += played.calls.count(call => call.question.guess == some(call.answer))
      weight_error += Feature.all.sum(
        it => (found.weights.weight(it) - truth.weights.weight(it)).abs()
      )
      expect truth.distance(found.most_ambiguous()) < 8 * line.step
    }

    // That's 19 guesses in 20, and shares that are at most six points out on average.
    expect hits >= 190
    expect weight_error <= 20 * 4 * 6
  }
}

test "a player who wavers near their line is still guessed far better than by chance" {
  var rng = random.new(3), hits = 0
  for seed in 0..30 {
    truth = private_lines[seed % 3]
    wobbles = List.filled_by(40, _ => rng.normal() * 800.0)
    played = play(u32(seed), (fruit, turn) => F64(truth.lean(fruit)) + wobbles[turn] > 0.0)
    hits += played.calls.count(call => call.question.guess == some(call.answer))
  }

  expect hits >= 240
}

// Whole percents and whole levels account for up to one of each.
fn expect_plain_fit_agrees(played: Game) {
  for turn in 8..=40 {
    earlier = played.calls[..turn]
    if earlier.all(call => call.answer == earlier[0].answer) { continue }
    (found, plain) = (estimate(earlier), plain_fit(earlier))
    for i, feature in Feature.all {
      expect (F64(found.weights.weight(feature)) - plain.shares[i]).abs() < 1.1
    }

    expect (F64(found.lean(blend(50))) / 100.0 - plain.middle).abs() < 1.1
    if played.calls.get(turn) is some(call) and call.question.guess is some(guess) {
      expect (guess == :melon) == (plain.levels(call.question.fruit) > 0.0)
    }
  }
}

test "each line and guess is a plain fit's to all the earlier calls, for a steady player" {
  for seed, truth in private_lines {
    expect_plain_fit_agrees(play(u32(seed), (fruit, _) => truth.lean(fruit) > 0))
  }
}

// These are the slowest fits to settle. With a fixed 150 sweeps, a share could be five points out.
test "each line and guess is a plain fit's to all the earlier calls, after one odd call" {
  for odd in [0, 1, 5, 12, 24] {
    expect_plain_fit_agrees(play(0, (_, turn) => turn == odd))
    expect_plain_fit_agrees(play(1, (_, turn) => turn != odd))
  }
}

test "each line and guess is a plain fit's to all the earlier calls, for any answers" (
  seed: u32,
  answers: u64,
) {
  expect_plain_fit_agrees(play(seed, (_, turn) => ((answers >> turn) & 1) == 1))
}
