// The screen where fruit is sorted.
import icons { Icon }
import ./bin { Bin }
import ./envelopes { Envelopes }
import ./fresh_start
import ./fruit { Label }
import ./game { Game }
import ./on_show
import ./scale { Scale }
import ./schedule { Round, round_of, turn_count }
import ./sorting
import ./tally

table instruction(round: Round) -> Str {
  :opening => "Lemon or melon? Pick a crate, swipe the fruit or use the arrow keys."
  :doubts  => "Still lemon or melon. The calls get closer as you go."
  :guesses => "The grocer has already guessed. Call it as you see it."
}

pub view Counter(game: Game) {
  live turn = game.calls.size
  live round = sorting.finished_round else round_of(@turn)

  <section class="counter">
    <header>
      <h1>{@round.title}</h1>
      <p class="news" role="status">{envelopes.latest_news(game) else instruction(@round)}</p>
      if @round == :guesses { <Envelopes game={game}/> } else { <Progress turn={@turn}/> }
    </header>
    <div class="middle">
      if sorting.finished_round is some(finished) {
        <Interval finished={finished} game={game}/>
      } else if game.next_fruit() is some(fruit) {
        <Scale
          fruit={fruit}
          turn={@turn}
          leaving={sorting.in_flight}
          on.swipe={sorting.call(@turn, value)}
        />
      }
    </div>
    for label in Label.all {
      <div class="side {label.name}">
        <Bin
          label={label}
          fruits={game.calls.filter(call => call.answer == label).map(call => call.question.fruit)}
          disabled={sorting.finished_round is not none}
          on.click={sorting.call(@turn, label)}
        />
      </div>
    }
    <footer>
      <span class="count" role="status">
        if sorting.finished_round is none {
          "Fruit {@turn + 1} of {turn_count}"
        } else {
          "{@turn} of {turn_count} sorted"
        }
      </span>
      <button
        class="ghost small"
        disabled={not game.can_take_back()}
        on.click={sorting.take_back()}
      >
        <Icon name={icons.undo_2}/>"Take that back"
      </button>
      <button class="ghost small" on.click={fresh_start.start_over()}>"Start over"</button>
    </footer>
  </section>
}

view Progress(turn: Int) {
  <div class="progress" aria-hidden="true">
    for round in Round.all {
      <span>
        for pip in round.start..round.end { <i class.done={pip < turn}></i> }
      </span>
    }
  </div>
}

// The grocer's slate, which stands in for the scale between rounds.
view Interval(finished: Round, game: Game) {
  <div class="slate">
    match finished {
      :opening => {
        <h2>"That was the easy part."</h2>
        <p>
          "The grocer has a rough idea of your line, and has gone to find fruit that’s close to it."
        </p>
        <Onward>"Bring them out"</Onward>
      }
      :doubts => {
        <h2>"“I think I know you now.”"</h2>
        <p>
          "Ten to go. Before you see each one, the grocer seals a guess at your call. Nothing can be taken back."
        </p>
        <Onward>"Try me"</Onward>
      }
      :guesses => {
        <h2>"All sorted."</h2>
        <p>
          "The grocer had {tally.count_guesses(game).summary()}, and has one more fruit to show you."
        </p>
        <Onward>"Show my fruit"</Onward>
      }
    }
  </div>
}

view Onward(children: view()) {
  <button
    class="large"
    autofocus
    on.click={
      sorting.carry_on()
      on_show.set_comparing(false)
      Window.focus("main")
    }
  >
    children()
  </button>
}
