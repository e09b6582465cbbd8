// The grocer's ten guesses. Each stays in its envelope until its fruit has been labeled.
import ./game { Call, Game }
import ./schedule { first_guess, turn_count }
import ./tally

pub view Envelopes(game: Game) {
  <ol class="envelopes" aria-label="The grocer’s guesses">
    for turn in first_guess..turn_count {
      if game.calls.get(turn) is some(call) {
        <Opened call={call}/>
      } else if turn == game.calls.size {
        <li class="sealed" aria-label="Sealed">
          <svg viewBox="0 0 60 44" aria-hidden="true">
            <path d="M0 0l30 25l30 -25"/>
            <circle cx="30" cy="24" r="8"/>
          </svg>
        </li>
      } else {
        <li class="unwritten" aria-label="Not yet guessed"></li>
      }
    }
  </ol>
}

view Opened(call: Call) {
  outcome = tally.outcome(call) else return
  guess = call.question.guess else return

  <li class="opened {outcome.name}">
    <small>{guess.name}</small>
    <b>{outcome.title}</b>
  </li>
}

// What the latest envelope held, or none if that call had no envelope.
pub fn latest_news(game: Game) -> Text? {
  call = try game.calls.last()
  guess = try call.question.guess
  outcome = try tally.outcome(call)
  "{outcome.title}! On that last one, the grocer guessed {guess.name} and you said {call.answer.name}."
}
