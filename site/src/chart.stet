// Draws a slice as a tray of fruit, with one or two lines running through it.
import extra/gestures
import ./fruit { Fruit, Label, Level, top_level }
import ./line { Line }
import ./picture { Drawing }
import ./slice { Point, Slice }

const sample_levels: [Level; 6] = [8, 25, 42, 58, 75, 92]

// How far a finger or a pen has gone, and the fruit as it found it.
data Touch { dx: F64 = 0.0, dy: F64 = 0.0, found: Fruit }

pub view Chart(slice: Slice, solid: Line, dashed: Line?, on.pick: Fruit) {
  var is_dragging = false
  var fingers = gestures.Pointers()
  var touch: Touch? = none
  live second = dashed else solid

  // This leaves out the two features that vary, so the tray isn't redrawn while the ring moves.
  live tray = Slice { ..slice, through: slice.fruit_at(0, 0) }

  fn pick(event: PointerEvent) {
    on.pick(slice.fruit_at(level_at(event.x / event.width), level_at(1.0 - event.y / event.height)))
  }

  // A finger may be about to scroll, so it drags only once it has gone sideways.
  fn press(event: PointerEvent) {
    (@is_dragging, @touch) = (false, none)
    if event.button != 0 { return }
    if event.touch or event.pen {
      @fingers.press(event)
      @touch = Touch { found: slice.through }
    } else {
      @is_dragging = true
    }
  }

  fn follow(event: PointerEvent) {
    if @fingers.move(event) is some(motion) and edit @touch is some(touch) {
      touch.dx += motion.dx
      touch.dy += motion.dy
      if touch.dx.abs() > touch.dy.abs() { @is_dragging = true }
    }

    if @is_dragging { pick(event) }
  }

  fn lift(event: PointerEvent) {
    is_tap = @fingers.lift(event)
    if is_tap or @is_dragging { pick(event) }
    @is_dragging = false
  }

  // The browser can still take a finger for a scroll after it has wavered to one side.
  fn cancel(event: PointerEvent) {
    @fingers.cancel(event)
    if @is_dragging and @touch is some(touch) { on.pick(touch.found) }
    @is_dragging = false
  }

  <div class="chart">
    <div class="axis up"><span>{slice.up.low}</span><span>{slice.up.high}</span></div>
    <svg
      viewBox="0 0 100 100"
      role="img"
      aria-label="A map of fruit, by {slice.across.name} and {slice.up.name}"
      on.pointerdown={press(event)}
      on.pointermove={follow(event)}
      on.pointerup={lift(event)}
      on.pointercancel={cancel(event)}
    >
      for solid_says in Label.all {
        for dashed_says in Label.all if dashed is not none or dashed_says == solid_says {
          <polygon
            class={if solid_says == dashed_says { solid_says.name } else { "disputed" }}
            points={plotted(@tray.area(solid, solid_says, @second, dashed_says))}
          />
        }
      }
      <Tray slice={@tray}/>
      if dashed is some(line) {
        <polyline class="dashed" points={plotted(@tray.boundary(line))}/>
      }
      <polyline class="solid" points={plotted(@tray.boundary(solid))}/>
      <circle
        class="ring"
        cx={slice.through.level(slice.across)}
        cy={top_level - slice.through.level(slice.up)}
        r="2.4"
      />
    </svg>
    <div class="axis across"><span>{slice.across.low}</span><span>{slice.across.high}</span></div>
  </div>
}

view Tray(slice: Slice) {
  for up in sample_levels {
    for across in sample_levels {
      <g transform="translate({across} {top_level - up}) scale(0.064)">
        <Drawing fruit={slice.fruit_at(across, up)}/>
      </g>
    }
  }
}

fn level_at(part: F64) -> Level { (part * F64(top_level)).round().to_int_clamped(0, top_level) }

fn plotted(points: [Point]) -> Text {
  points.map(point => "{point.across.to_fixed(1)},{(100.0 - point.up).to_fixed(1)}").join(" ")
}
