// One of the two crates on the counter. It's the button for its label, and fills up as it's used.
import icons { Icon }
import ./fruit { Fruit, Label }
import ./picture { Drawing }

pub view Bin(label: Label, fruits: List<Fruit>, ...button) {
  <button class="plain bin {label.name}" aria-label={label.title} ...>
    <svg viewBox="0 -10 240 200" aria-hidden="true">
      <rect x="16" y="88" width="208" height="96" class="back"/>
      for i, fruit in fruits key i {
        <g transform={place_in_heap(i)}><g class="dropped"><Drawing fruit={fruit}/></g></g>
      }
      for y in [112, 138, 164] {
        <rect x="6" y={y} width="228" height="22" rx="3" class="slat"/>
      }
      for x in [12, 212] {
        <rect x={x} y="82" width="16" height="106" rx="2" class="post"/>
      }
    </svg>
    <span class="sign">
      if label == :lemon { <Icon name={icons.arrow_left}/> }
      {label.title}
      if label == :melon { <Icon name={icons.arrow_right}/> }
    </span>
  </button>
}

// Fruit are laid in staggered rows of five, from the middle out.
fn place_in_heap(index: Int) -> Text {
  row = index / 5
  x = [120, 84, 156, 52, 188][index % 5] + (if row % 2 == 0 { -5 } else { 7 })
  "translate({x} {100 - row * 13 + index * 7 % 5}) rotate({index * 47 % 90 - 45}) scale(0.27)"
}
