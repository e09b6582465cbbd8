// The tab where the player picks someone to compare lines with.
import ./dispute { BothLines, Dispute }
import ./friends
import ./invite { Invite }
import ./line { Line }
import ./link { Sorter }
import ./regulars { regulars }

pub view Compare(own: Line) {
  <div class="compare">
    // Until there's a friend, finding one comes before the crate.
    if friends.all.is_empty() { <Invite own={own}/> }
    <div class="people">
      if not friends.all.is_empty() { <People title="Friends" sorters={friends.all}/> }
      <People title="Made-up regulars" sorters={regulars}/>
    </div>
    <Dispute own={own} rival={friends.rival}/>
    if not friends.all.is_empty() { <Invite own={own}/> }
    <BothLines own={own} rival={friends.rival}/>
    if friends.all.has(friends.rival) {
      <button class="ghost small forget" on.click={friends.forget(friends.rival)}>
        "Forget {friends.rival.title()}"
      </button>
    }
  </div>
}

view People(title: Str, sorters: List<Sorter>) {
  <div role="group" aria-label={title}>
    <span class="muted">{title}</span>
    for i, sorter in sorters key i {
      // Someone who has sorted twice, or two people who share a name, are told apart by a number.
      namesakes = sorters[i + 1..].count(other => other.title() == sorter.title())
      <button
        class="person"
        aria-pressed={sorter == friends.rival}
        on.click={friends.choose(sorter)}
      >
        if namesakes == 0 { {sorter.title()} } else { "{sorter.title()} {namesakes + 1}" }
      </button>
    }
  </div>
}
