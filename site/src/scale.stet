// The grocer's scale, with the fruit that's waiting for a label.
import ./fruit { Fruit }
import ./game { Call }
import ./picture { Picture }
import ./sketch
import ./words

pub view Scale(fruit: Fruit, turn: Int, leaving: Call?) {
  <div class="scale">
    <div class="pan">
      if leaving is some(call) {
        <div class="leaving to-{call.answer.name}" aria-hidden="true">
          <Picture fruit={call.question.fruit}/>
        </div>
      }
      <div class="specimen" key={turn}><Picture fruit={fruit}/></div>
    </div>
    <svg class="machine" viewBox="0 0 260 96" role="img" aria-label="{words.grams(fruit)} grams">
      <rect x="118" y="10" width="24" height="16" fill="#8d9491"/>
      <path d="M22 0h216q-8 13 -34 13h-148q-26 0 -34 -13z" fill="#c9cfcc" stroke="#8d9491"/>
      <path d="M84 22h92q10 0 13 10l15 64h-148l15 -64q3 -10 13 -10z" fill="#b23a2c"/>
      <circle cx="130" cy="60" r="31" fill="#fffdf6" stroke="#7d241a" stroke-width="2"/>
      for degrees in -100..=100 by 20 {
        <path d="M130 33v4" stroke="#5b5548" transform="rotate({degrees} 130 60)"/>
      }
      <path
        class="needle"
        d="M128 60l2 -24l2 24z"
        style.rotate="{sketch.between(-100.0, 100.0, fruit.size)}deg"
      />
      <circle cx="130" cy="60" r="3"/>
      <text x="130" y="79">"{words.grams(fruit).with_commas()} g"</text>
    </svg>
  </div>
}
