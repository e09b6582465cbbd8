// The last screen, which shows what the player's calls add up to.
import ./explorer { Explorer }
import ./fruit { Feature, Fruit, Label }
import ./game { Call, Game }
import ./line { Line, Weights }
import ./person { Person }
import ./picture { Picture }
import ./portrait
import ./schedule { first_guess }
import ./tally
import ./words

pub view Results(played: Game, line: Line, children: view()) {
  live only_label = portrait.only_label(played.calls)

  <div class="results">
    <Prize line={line} only_label={@only_label}>children()</Prize>
    if @only_label is none {
      <div class="pair">
        <Sway line={line} calls={played.calls}/>
        <Cousins fruits={portrait.cousins(line)}/>
      </div>
    }
    <section class="part">
      <h2>"Walk along your line"</h2>
      <p class="muted">
        "The map shows two features at a time. Turn one of the other two, and watch your line move."
      </p>
      <Explorer lead={Person.player(line)} other={none} start={line.most_ambiguous()}/>
    </section>
    <div class="pair">
      <Guesses played={played}/>
      <Repeats repeats={portrait.repeats(played.calls)}/>
    </div>
  </div>
}

view Prize(line: Line, only_label: Label?, children: view()) {
  fruit = line.most_ambiguous()

  <section class="prize">
    <div class="plinth">
      <Picture fruit={fruit}/>
      <span class="tag">"Lemon? Melon?"</span>
    </div>
    <div class="stack">
      <h1>"Your most ambiguous fruit"</h1>
      <p class="lead">
        "It’s {words.describe(fruit)}, and it weighs {words.grams(fruit).with_commas()} g."
      </p>
      <p class="muted">
        if only_label is some(label) {
          "To you they were all {label.name}s. That’s a line too: it runs along the very end of the stall, and this is as near as any fruit gets to crossing it."
        } else if line.only_label() is some(label) {
          "The grocer couldn’t find a way to set your {if label == :lemon { "melons" } else { "lemons" }} apart. So the line runs along the very end of the stall, and this is as near as any fruit gets to crossing it."
        } else {
          "It sits exactly on the line that the grocer drew from your calls. A touch one way and the grocer would bet on lemon, a touch the other and it would be melon."
        }
      </p>
      <div class="row">children()</div>
    </div>
  </section>
}

view Sway(line: Line, calls: List<Call>) {
  live matched = portrait.matched(line, calls)

  // A line along the very end of the stall still has weights, but they decide no fruit's label.
  live sets_fruit_apart = line.only_label() is none

  <section class="part sway">
    if @sets_fruit_apart {
      <h2>{portrait.headline(line.weights)}</h2>
      <ul>
        for feature in portrait.ranked(line.weights) {
          <Share feature={feature} weight={line.weights.weight(feature)}/>
        }
      </ul>
    }
    <p class="muted">
      if @sets_fruit_apart { "These are estimates. " }
      "The grocer’s line matches {@matched} of your {calls.size} calls"
      if @matched < calls.size { ", and the rest is subtler than it can draw." } else { "." }
    </p>
  </section>
}

// A share this small is as likely to be chance, so no direction is given for it.
const faint_share = 10

// Forty calls can't settle a share below this, which a feature that was never looked at can get.
const firm_share = 20

view Share(feature: Feature, weight: Int) {
  melon_end = if weight > 0 { feature.high } else { feature.low }

  <li>
    <b>{feature.title}</b>
    <span class="bar"><i style.width="{weight.abs()}%"></i></span>
    <b class="number">"{weight.abs()}%"</b>
    <small>
      if weight.abs() < faint_share {
        "hardly matters"
      } else if weight.abs() < firm_share {
        "{melon_end} may say melon, or it may be chance"
      } else {
        "{melon_end} says melon"
      }
    </small>
  </li>
}

view Cousins(fruits: List<Fruit>) {
  if fruits.is_empty() { return }
  <section class="part cousins">
    <h2>"Just as doubtful"</h2>
    <ul class="fruits">
      for i, fruit in fruits key i { <li><Picture fruit={fruit}/></li> }
    </ul>
    <p class="muted">
      "These are on your line too. What makes one of them a melon is canceled by what makes it a lemon."
    </p>
  </section>
}

view Guesses(played: Game) {
  <section class="part guesses">
    <h2>"The grocer had {tally.count_guesses(played).summary()}"</h2>
    <ul class="fruits five">
      for i, call in played.calls[first_guess..] key i {
        outcome = tally.outcome(call) else continue
        <li>
          <Picture fruit={call.question.fruit}/>
          <span class="tag {call.answer.name}">{call.answer.title}</span>
          <small class={outcome.name}>{outcome.title}</small>
        </li>
      }
    </ul>
    <p class="muted">"The tags are your calls. Each guess was sealed before you saw the fruit."</p>
  </section>
}

view Repeats(repeats: List<portrait.Repeat>) {
  <section class="part repeats">
    <h2>"You held to {repeats.count(it => it.is_steady())} of {repeats.size} calls"</h2>
    <ul class="fruits">
      for i, repeat in repeats key i {
        <li>
          <Picture fruit={repeat.fruit}/>
          <span class="tag {repeat.first.name}">{repeat.first.title}</span>
          <small>"and then"</small>
          <span class="tag {repeat.second.name}">{repeat.second.title}</span>
        </li>
      }
    </ul>
    <p class="muted">
      "The grocer slipped these four in twice. Changing your mind is just what happens near a line."
    </p>
  </section>
}
