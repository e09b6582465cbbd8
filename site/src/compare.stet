// The tab where the player picks someone to compare lines with.
import ./dispute { BothLines, Dispute }
import ./line { Line }
import ./link { Sorter }
import ./picture { Picture }
import ./regulars { regulars }

pub view Compare(own: Line) {
  var rival = regulars[0]

  <div class="compare">
    <div class="people" role="group" aria-label="Compare with">
      <span class="muted">"Made-up regulars"</span>
      for i, regular in regulars key i {
        <Person sorter={regular} is_chosen={regular == @rival} on.click={@rival = regular}/>
      }
    </div>
    <Dispute own={own} rival={@rival}/>
    <BothLines own={own} rival={@rival}/>
  </div>
}

view Person(sorter: Sorter, is_chosen: Bool, ...button) {
  <button class="person" aria-label={sorter.title()} aria-pressed={is_chosen} ...>
    <Picture fruit={sorter.line.most_ambiguous()}/>
    {sorter.title()}
  </button>
}
