// Draws a slice as a tray of fruit, with one or two lines running through it.
import ./fruit { Fruit, Label, Level, top_level }
import ./line { Line }
import ./picture { Drawing }
import ./slice { Point, Slice }

const sample_levels: [Level; 6] = [8, 25, 42, 58, 75, 92]

pub view Chart(slice: Slice, own: Line, other: Line?, on.pick: Fruit) {
  var is_dragging = false
  live second = other else own

  // This leaves out the two features that vary, so the tray isn't redrawn while the ring moves.
  live tray = Slice { ..slice, through: slice.fruit_at(0, 0) }

  fn pick(event: PointerEvent) {
    on.pick(slice.fruit_at(level_at(event.x / event.width), level_at(1.0 - event.y / event.height)))
  }

  <div class="chart">
    <div class="axis up"><span>{slice.up.low}</span><span>{slice.up.high}</span></div>
    <svg
      viewBox="0 0 100 100"
      role="img"
      aria-label="A map of fruit, by {slice.across.name} and {slice.up.name}"
      on.pointerdown={@is_dragging = event.button == 0}
      on.pointermove={if @is_dragging { pick(event) }}
      on.pointerup={
        if @is_dragging { pick(event) }
        @is_dragging = false
      }
      on.pointercancel={@is_dragging = false}
    >
      for mine in Label.all {
        for theirs in Label.all if other is not none or theirs == mine {
          <polygon
            class={if mine == theirs { mine.name } else { "disputed" }}
            points={plotted(@tray.area(own, mine, @second, theirs))}
          />
        }
      }
      <Tray slice={@tray}/>
      if other is some(line) {
        <polyline class="other" points={plotted(@tray.boundary(line))}/>
      }
      <polyline class="own" points={plotted(@tray.boundary(own))}/>
      <circle
        class="ring"
        cx={slice.through.level(slice.across)}
        cy={top_level - slice.through.level(slice.up)}
        r="2.4"
      />
    </svg>
    <div class="axis across"><span>{slice.across.low}</span><span>{slice.across.high}</span></div>
  </div>
}

view Tray(slice: Slice) {
  for up in sample_levels {
    for across in sample_levels {
      <g transform="translate({across} {top_level - up}) scale(0.064)">
        <Drawing fruit={slice.fruit_at(across, up)}/>
      </g>
    }
  }
}

fn level_at(part: F64) -> Level { (part * F64(top_level)).round().to_int_clamped(0, top_level) }

fn plotted(points: [Point]) -> Text {
  points.map(point => "{point.across.to_fixed(1)},{(100.0 - point.up).to_fixed(1)}").join(" ")
}
