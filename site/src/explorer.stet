// A fruit to turn by hand, beside a map of where it lies.
import ./chart { Chart }
import ./fruit { Feature, Fruit, Level }
import ./line { Line }
import ./person { Person }
import ./picture { Picture }
import ./slice { Slice }
import ./words

pub view Explorer(lead: Person, other: Person?, start: Fruit) {
  var fruit = start
  var across = telling_features(lead.line, other?.line else lead.line)[0]
  var up = telling_features(lead.line, other?.line else lead.line)[1]

  // Choosing the feature that the other axis has swaps the two.
  fn set_axes(new_across: Feature, new_up: Feature) {
    (@across, @up) = if new_across == new_up { (@up, @across) } else { (new_across, new_up) }
  }

  <div class="explorer">
    <div class="stack">
      <Chart
        slice={Slice { through: @fruit, across: @across, up: @up }}
        solid={lead.line}
        dashed={other?.line}
        on.pick={@fruit = value}
      />
      <div class="axes">
        <Axis title="Across" feature={@across} on.choose={set_axes(value, @up)}/>
        <Axis title="Up" feature={@up} on.choose={set_axes(@across, value)}/>
      </div>
    </div>
    <div class="bench">
      <Picture fruit={@fruit}/>
      <div class="verdicts" role="status">
        <Verdict person={lead} fruit={@fruit}/>
        if other is some(person) { <Verdict person={person} fruit={@fruit}/> }
      </div>
      for feature in Feature.all {
        <Slider
          feature={feature}
          level={@fruit.level(feature)}
          on.slide={@fruit.set(feature, value)}
        />
      }
      <button class="ghost small" disabled={@fruit == start} on.click={@fruit = start}>
        "Put it back"
      </button>
    </div>
  </div>
}

// The features in order of how much they count for whoever cares more.
fn telling_features(a: Line, b: Line) -> List<Feature> {
  Feature.all.sorted_by(it => -max(a.weights.weight(it).abs(), b.weights.weight(it).abs()))
}

view Axis(title: Str, feature: Feature, on.choose: Feature) {
  <label>
    {title}
    <select value={feature} on.change={on.choose(value)}>
      for choice in Feature.all { <option value={choice.name}>{choice.title}</option> }
    </select>
  </label>
}

view Slider(feature: Feature, level: Level, on.slide: Level) {
  // The browser moves a slider as soon as it's touched, even by a finger that goes on to scroll.
  var found = level

  <div class="slider">
    <small>{feature.low}</small>
    <input
      type="range"
      min="0"
      max="100"
      aria-label={feature.title}
      aria-valuetext="{level}, {words.grade(feature, level)}"
      value={level}
      on.input={on.slide(value)}
      on.pointerdown={@found = level}
      on.pointercancel={on.slide(@found)}
    />
    <small>{feature.high}</small>
  </div>
}

view Verdict(person: Person, fruit: Fruit) {
  if person.line.label(fruit) is some(said) {
    <span class="tag {said.name}">"{person.title()}: {said.name}"</span>
  } else {
    <span class="tag">"{person.title()}: on the line"</span>
  }
}
