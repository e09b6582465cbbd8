// What two people, or a whole group, would disagree about.
import ./crate { Compartment }
import ./explorer { Explorer }
import ./friend { Friend, Person, both }
import ./fruit { Fruit, Label }
import ./group
import ./line { Line }
import ./link
import ./picture { Picture }

// `owner` is the friend whose line `own` is, if it isn't the player's.
pub view Dispute(own: Line, rival: Friend, owner: Friend? = none) {
  live pair = if owner is some(first) {
    both(first.title(), rival)
  } else {
    both(rival.title(), none)
  }

  live names = (owner?.title() else "You", rival.title())
  live stock = crate.stock()
  live my_lemons = crate.pack(@stock, own, rival.line)
  live my_melons = crate.pack(@stock, rival.line, own)
  live count = @my_lemons.count + @my_melons.count

  <section class="dispute">
    <h1>
      // Two lines that agree on the whole stock can still part over a fruit that isn't in it.
      if own == rival.line {
        "{@pair} have nothing to dispute"
      } else {
        "{@pair} would dispute {crate.share(@count, @stock.size)} of the stock"
      }
    </h1>
    <p class="muted">
      if owner is none {
        "Going by your two lines, you’d"
      } else {
        "Going by their two lines, they’d"
      }
      " give opposite labels to {@count.with_commas()} of the {@stock.size.with_commas()} fruit in the shop. The grocer takes no side."
    </p>
    <div class="crate">
      <Side packed={@my_lemons} mine={:lemon} theirs={:melon} names={@names}/>
      <Side packed={@my_melons} mine={:melon} theirs={:lemon} names={@names}/>
    </div>
  </section>
}

view Side(packed: Compartment, mine: Label, theirs: Label, names: (Text, Text)) {
  <div class="compartment my-{mine.name}s">
    <p class="labels">
      <span class="tag {mine.name}">"{names.0}: {mine.name}"</span>
      <span class="tag {theirs.name}">"{names.1}: {theirs.name}"</span>
    </p>
    if packed.fruits.is_empty() {
      <p class="straw">"Nothing but straw on this side."</p>
    } else {
      <ul class="straw">
        for i, fruit in packed.fruits key i { <li><Picture fruit={fruit}/></li> }
      </ul>
    }
  </div>
}

pub view GroupDispute(people: List<Person>) {
  live stock = crate.stock()
  live lines = people.map(person => person.line)
  live packed = group.pack(@stock, @lines)

  <section class="dispute">
    <h1>
      if group.is_of_one_mind(@lines) {
        "The group has nothing to dispute"
      } else {
        "The group would dispute {crate.share(@packed.count, @stock.size)} of the stock"
      }
    </h1>
    <p class="muted">
      "Going by their lines, those seated would give opposite labels to {@packed.count.with_commas()} of the {@stock.size.with_commas()} fruit in the shop. The grocer takes no side."
    </p>
    if @packed.fruits.is_empty() {
      <div class="crate"><p class="straw">"Nothing but straw."</p></div>
    } else {
      <ul class="crate">
        for i, fruit in @packed.fruits key i { <Camps fruit={fruit} people={people}/> }
      </ul>
    }
  </section>
}

// The camps are always in the same order, whichever is larger.
view Camps(fruit: Fruit, people: List<Person>) {
  <li class="straw camps">
    <Picture fruit={fruit}/>
    <dl>
      for side, label in [some(Label.lemon), some(Label.melon), none] key side {
        camp = people.filter(person => person.line.label(fruit) == label)
        if camp.is_empty() { continue }
        <div class="says-{label?.name else "neither"}">
          <dt class="tag {label?.name else ""}">{label?.title else "On the line"}</dt>
          for i, person in camp key i { <dd>{person.title()}</dd> }
        </div>
      }
    </dl>
  </li>
}

pub view BothLines(own: Line, rival: Friend, owner: Friend? = none) {
  <section class="part">
    <h2>
      if owner is none { "Where your lines part" } else { "Where their lines part" }
    </h2>
    <p class="muted">
      if owner is some(first) {
        "{first.title()}’s is solid and {rival.title()}’s is dashed."
      } else {
        "Yours is solid and theirs is dashed."
      }
      " Any fruit in the purple is in dispute."
    </p>
    <Explorer
      key={link.encode(rival.sorter())}
      own={own}
      own_title={owner?.title() else "You"}
      rival={rival}
      start={own.most_ambiguous()}
    />
  </section>
}
