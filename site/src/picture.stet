// Draws a fruit.
import ./fruit { Fruit }
import ./sketch { between }
import ./words

// The gradients that every fruit shares. The page draws this once.
pub view Paints() {
  <svg class="paints" aria-hidden="true">
    <radialGradient id="shade" cx="0.42" cy="0.3" r="0.76">
      <stop offset="0" stop-color="#fffbe0" stop-opacity="0.5"/>
      <stop offset="0.38" stop-color="#fffbe0" stop-opacity="0"/>
      <stop offset="0.62" stop-color="#3a2c00" stop-opacity="0"/>
      <stop offset="1" stop-color="#3a2c00" stop-opacity="0.4"/>
    </radialGradient>
  </svg>
}

// A fruit by itself. All of them are drawn to one scale and stand on the picture's bottom edge, so
// their sizes can be compared.
pub view Picture(fruit: Fruit, ...svg) {
  <svg
    class="picture"
    viewBox="-130 -196 260 196"
    role="img"
    aria-label={words.describe(fruit)}
    ...
  >
    <g transform="translate(0 {-sketch.body_of(fruit).underside()})"><Drawing fruit={fruit}/></g>
  </svg>
}

// A fruit around the origin of someone else's picture. It reaches up to 130 units from there.
pub view Drawing(fruit: Fruit) {
  live body = sketch.body_of(fruit)
  live outline = @body.outline()

  // Lightness falls as the hue turns, so that color can be judged without telling yellow from
  // green.
  live lightness = between(0.9, 0.62, fruit.color)
  live chroma = between(0.18, 0.15, fruit.color)

  // Yellow looks green after only a few degrees, so the hue starts slowly.
  live hue = 97.0 + 49.0 * between(0.0, 1.0, fruit.color).pow(1.4)

  <g transform="rotate({-sketch.tilt})">
    <Stalk body={@body}/>
    <path class="skin" d={@outline} fill="oklch({@lightness} {@chroma} {@hue})"/>
    <path
      class="stripes"
      d={@body.stripes(fruit.rind)}
      fill="oklch({@lightness - 0.28} {@chroma - 0.06} {@hue})"
      opacity={between(0.0, 1.0, fruit.rind).sqrt()}
    />
    <path
      class="pores"
      d={@body.pores()}
      stroke="oklch({@lightness - 0.24} {@chroma - 0.04} {@hue - 10.0})"
      stroke-width={@body.half_width / 19.0}
      stroke-linecap="round"
      opacity={between(0.6, 0.0, fruit.rind)}
    />
    <path
      d={@outline}
      fill="url(#shade)"
      stroke="oklch({@lightness - 0.34} {@chroma - 0.06} {@hue - 8.0})"
      stroke-width="1.8"
      stroke-linejoin="round"
    />
  </g>
}

// Every fruit has the same stalk and leaf, so they're no clue to its kind.
view Stalk(body: sketch.Body) {
  <g transform="translate({body.half_length + body.tip - 3.0} 0)">
    <path d="M0 0q7 0 9 -7" fill="none" stroke="#6b4a25" stroke-width="4.5" stroke-linecap="round"/>
    <path d="M8 -6q-11 -17 5 -33q11 18 -5 33z" fill="#4c8a3f" stroke="#2c5a2a" stroke-width="1.4"/>
  </g>
}
