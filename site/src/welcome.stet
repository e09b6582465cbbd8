// The first screen: a shelf of fruit that won't stay one thing.
import ./friend { who_is_waiting }
import ./fruit { Fruit, Level, blend }
import ./picture { Picture }
import ./saved_book
import ./sorting

pub view Welcome() {
  <section class="welcome">
    <h1>"When " <em class="lemon">"Lemon"</em> " Becomes " <em class="melon">"Melon"</em></h1>
    <p class="lead">
      "The grocer’s lemons have begun turning into melons, and somebody still has to label them."
    </p>
    <Shelf/>
    if saved_book.has_group {
      <p class="invitation">
        <b>{who_is_waiting(saved_book.friends.reversed())}</b>
        " Each has drawn a line. Find yours, and see a crate of the fruit that you’d all dispute."
      </p>
    } else if saved_book.friends.first() is some(friend) {
      <p class="invitation">
        <b>"{friend.title()} has drawn a line."</b>
        " Find yours, and see a crate of the fruit that you two would dispute."
      </p>
    }
    <button class="primary large" on.click={sorting.start()}>"Start sorting"</button>
    <ol class="steps">
      <li><b>"Call them"</b>"Forty quick calls, in about two minutes. There’s no answer key."</li>
      <li><b>"Be guessed"</b>"The grocer learns your line, and seals a guess at your last ten."</li>
      <li>
        <b>"Start an argument"</b>"Meet your most ambiguous fruit, and see what a friend disputes."
      </li>
    </ol>
  </section>
}

view Shelf() {
  var seconds = 0.0

  task ripen {
    if Window.matches_media("(prefers-reduced-motion: reduce)") { return }
    loop { @seconds = await Window.next_frame() / 1000.0 }
  }

  <div class="shelf" aria-hidden="true">
    <Ware fruit={blend(0)} tag="Lemon"/>
    <Ware fruit={turning(28, @seconds + 2.0)} tag="Lemon?"/>
    <Ware fruit={turning(50, @seconds + 9.0)} tag="Er…"/>
    <Ware fruit={turning(72, @seconds + 5.0)} tag="Melon?"/>
    <Ware fruit={blend(100)} tag="Melon"/>
  </div>
}

view Ware(fruit: Fruit, tag: Str) {
  <div><Picture fruit={fruit}/><span class="tag">{tag}</span></div>
}

// Each feature sways around the same level at a pace of its own.
fn turning(around: Level, seconds: F64) -> Fruit {
  Fruit {
    shape: swayed(around, seconds * 0.9),
    size: swayed(around, seconds * 0.5),
    color: swayed(around, seconds * 0.7),
    rind: swayed(around, seconds * 1.1),
  }
}

fn swayed(around: Level, angle: F64) -> Level {
  (F64(around) + F64(min(around, 100 - around)) * 0.9 * angle.sin()).to_int_clamped(0, 100)
}
