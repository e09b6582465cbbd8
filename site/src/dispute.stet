// What two people, or a whole group, would disagree about.
import ./crate { Compartment }
import ./explorer { Explorer }
import ./fruit { Fruit, Label }
import ./group
import ./person { Duo, Person }
import ./picture { Picture }

pub view Dispute(duo: Duo) {
  live lead_line = duo.lead().line
  live other_line = duo.other().line
  live stock = crate.stock()
  live lead_lemons = crate.pack(@stock, @lead_line, @other_line)
  live lead_melons = crate.pack(@stock, @other_line, @lead_line)
  live count = @lead_lemons.count + @lead_melons.count

  <section class="dispute">
    <h1>
      // Two lines that agree on the whole stock can still part over a fruit that isn't in it.
      if @lead_line == @other_line {
        "{duo.title()} have nothing to dispute"
      } else {
        "{duo.title()} would dispute {crate.share(@count, @stock.size)} of the stock"
      }
    </h1>
    <p class="muted">
      if duo.has_player() {
        "Going by your two lines, you’d"
      } else {
        "Going by their two lines, they’d"
      }
      " give opposite labels to {@count.with_commas()} of the {@stock.size.with_commas()} fruit in the shop. The grocer takes no side."
    </p>
    <div class="crate">
      <Side packed={@lead_lemons} duo={duo} lead_says={:lemon} other_says={:melon}/>
      <Side packed={@lead_melons} duo={duo} lead_says={:melon} other_says={:lemon}/>
    </div>
  </section>
}

view Side(packed: Compartment, duo: Duo, lead_says: Label, other_says: Label) {
  <div class="compartment lead-{lead_says.name}s">
    <p class="labels">
      <span class="tag {lead_says.name}">"{duo.lead().title()}: {lead_says.name}"</span>
      <span class="tag {other_says.name}">"{duo.other().title()}: {other_says.name}"</span>
    </p>
    if packed.fruits.is_empty() {
      <p class="straw">"Nothing but straw on this side."</p>
    } else {
      <ul class="straw">
        for i, fruit in packed.fruits key i { <li><Picture fruit={fruit}/></li> }
      </ul>
    }
  </div>
}

pub view GroupDispute(people: List<Person>) {
  live stock = crate.stock()
  live lines = people.map(person => person.line)
  live packed = group.pack(@stock, @lines)

  <section class="dispute">
    <h1>
      if group.is_of_one_mind(@lines) {
        "The group has nothing to dispute"
      } else {
        "The group would dispute {crate.share(@packed.count, @stock.size)} of the stock"
      }
    </h1>
    <p class="muted">
      "Going by their lines, those seated would give opposite labels to {@packed.count.with_commas()} of the {@stock.size.with_commas()} fruit in the shop. The grocer takes no side."
    </p>
    if @packed.fruits.is_empty() {
      <div class="crate"><p class="straw">"Nothing but straw."</p></div>
    } else {
      <ul class="crate">
        for i, fruit in @packed.fruits key i { <Camps fruit={fruit} people={people}/> }
      </ul>
    }
  </section>
}

// The camps are always in the same order, whichever is larger.
view Camps(fruit: Fruit, people: List<Person>) {
  <li class="straw camps">
    <Picture fruit={fruit}/>
    <dl>
      for side, label in [some(Label.lemon), some(Label.melon), none] key side {
        camp = people.filter(person => person.line.label(fruit) == label)
        if camp.is_empty() { continue }
        <div class="says-{label?.name else "neither"}">
          <dt class="tag {label?.name else ""}">{label?.title else "On the line"}</dt>
          for i, person in camp key i { <dd>{person.title()}</dd> }
        </div>
      }
    </dl>
  </li>
}

pub view BothLines(duo: Duo) {
  live lead = duo.lead()
  live other = duo.other()

  <section class="part">
    <h2>
      if duo.has_player() { "Where your lines part" } else { "Where their lines part" }
    </h2>
    <p class="muted">
      if duo.has_player() {
        "Yours is solid and theirs is dashed."
      } else {
        "{@lead.title()}’s is solid and {@other.title()}’s is dashed."
      }
      " Any fruit in the purple is in dispute."
    </p>
    <Explorer key={@other.who()} lead={@lead} other={@other} start={@lead.line.most_ambiguous()}/>
  </section>
}
