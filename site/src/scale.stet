// The grocer's scale, with the fruit that's waiting for a label.
import extra/gestures
import ./fruit { Fruit, Label }
import ./game { Call }
import ./picture { Picture }
import ./sketch
import ./words

// A fruit that's dragged this many pixels to one side goes in that crate when it's let go.
const swipe_length = 60.0

pub view Scale(fruit: Fruit, turn: Int, leaving: Call?, on.swipe: Label) {
  <div class="scale">
    <div class="pan" aria-live="polite">
      if leaving is some(call) {
        <div class="leaving to-{call.answer.name}" aria-hidden="true">
          <Picture fruit={call.question.fruit}/>
        </div>
      }

      // A drag ends with its turn, so it can't carry over to the next fruit.
      <Specimen key={turn} fruit={fruit} on.swipe={on.swipe(value)}/>
    </div>
    <svg class="machine" viewBox="0 0 260 96" role="img" aria-label="{words.grams(fruit)} grams">
      <rect x="118" y="10" width="24" height="16" fill="#8d9491"/>
      <path d="M22 0h216q-8 13 -34 13h-148q-26 0 -34 -13z" fill="#c9cfcc" stroke="#8d9491"/>
      <path d="M84 22h92q10 0 13 10l15 64h-148l15 -64q3 -10 13 -10z" fill="#b23a2c"/>
      <circle cx="130" cy="60" r="31" fill="#fffdf6" stroke="#7d241a" stroke-width="2"/>
      for degrees in -100..=100 by 20 {
        <path d="M130 33v4" stroke="#5b5548" transform="rotate({degrees} 130 60)"/>
      }
      <path
        class="needle"
        d="M128 60l2 -24l2 24z"
        style.rotate="{sketch.between(-100.0, 100.0, fruit.size)}deg"
      />
      <circle cx="130" cy="60" r="3"/>
      <text x="130" y="79">"{words.grams(fruit).with_commas()} g"</text>
    </svg>
  </div>
}

view Specimen(fruit: Fruit, on.swipe: Label) {
  var pointers = gestures.Pointers()
  var shift = 0.0
  live heading = heading_of(@shift)

  <div
    class="specimen"
    class.held={@pointers.count() > 0}
    on.pointerdown={if event.button == 0 { @pointers.press(event) }}
    on.pointermove={if @pointers.move(event) is some(motion) { @shift += motion.dx }}
    on.pointerup={
      @pointers.lift(event)
      if @heading is some(label) { on.swipe(label) }
      @shift = 0.0
    }
    on.pointercancel={
      @pointers.cancel(event)
      @shift = 0.0
    }
  >
    <div class="carried" style.translate="{@shift}px" style.rotate="{@shift / 12.0}deg">
      <Picture fruit={fruit}/>
      if @heading is some(label) { <span class="tag {label.name}">{label.title}</span> }
    </div>
  </div>
}

fn heading_of(shift: F64) -> Label? {
  if shift <= -swipe_length { :lemon } else if shift >= swipe_length { :melon } else { none }
}
