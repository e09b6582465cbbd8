// What the player and one other person would disagree about.
import ./crate { Compartment }
import ./explorer { Explorer }
import ./friend { Friend }
import ./fruit { Label }
import ./line { Line }
import ./link
import ./picture { Picture }

pub view Dispute(own: Line, rival: Friend) {
  live stock = crate.stock()
  live my_lemons = crate.pack(@stock, own, rival.line)
  live my_melons = crate.pack(@stock, rival.line, own)
  live count = @my_lemons.count + @my_melons.count

  <section class="dispute">
    <h1>
      // Two lines that agree on the whole stock can still part over a fruit that isn't in it.
      if own == rival.line {
        "{rival.title()} and you have nothing to dispute"
      } else {
        "{rival.title()} and you would dispute {crate.share(@count, @stock.size)} of the stock"
      }
    </h1>
    <p class="muted">
      "Going by your two lines, you’d give opposite labels to {@count.with_commas()} of the {@stock.size.with_commas()} fruit in the shop. The grocer takes no side."
    </p>
    <div class="crate">
      <Side packed={@my_lemons} mine={:lemon} theirs={:melon} name={rival.title()}/>
      <Side packed={@my_melons} mine={:melon} theirs={:lemon} name={rival.title()}/>
    </div>
  </section>
}

view Side(packed: Compartment, mine: Label, theirs: Label, name: Str) {
  <div class="compartment my-{mine.name}s">
    <p class="labels">
      <span class="tag {mine.name}">"You: {mine.name}"</span>
      <span class="tag {theirs.name}">"{name}: {theirs.name}"</span>
    </p>
    if packed.fruits.is_empty() {
      <p class="straw">"Nothing but straw on this side."</p>
    } else {
      <ul class="straw">
        for i, fruit in packed.fruits key i { <li><Picture fruit={fruit}/></li> }
      </ul>
    }
  </div>
}

pub view BothLines(own: Line, rival: Friend) {
  <section class="part">
    <h2>"Where your lines part"</h2>
    <p class="muted">
      "Yours is solid and theirs is dashed. Any fruit in the purple is in dispute."
    </p>
    <Explorer
      key={link.encode(rival.sorter())}
      own={own}
      rival={rival}
      start={own.most_ambiguous()}
    />
  </section>
}
