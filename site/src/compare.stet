// The tab where the player picks someone to compare lines with.
import icons { Icon }
import ./dispute { BothLines, Dispute }
import ./everyone { Everyone }
import ./friend { Friend }
import ./friends
import ./invite { Invite }
import ./line { Line }
import ./link
import ./regulars { regulars }
import ./rename { Rename }

pub view Compare(own: Line) {
  <div class="compare">
    // Until there's a friend, finding one comes before the crate.
    if friends.all.is_empty() { <Invite/> }
    <p class="news" role="status">{friends.news}</p>
    <div class="people">
      if not friends.all.is_empty() { <People title="Friends" people={friends.all}/> }
      if friends.has_group {
        <button
          class="person"
          aria-pressed={friends.is_group_chosen}
          on.click={friends.choose_group()}
        >
          <Icon name={icons.users}/>"Everyone"
        </button>
      }
      <People title="Made-up regulars" people={regulars}/>
    </div>
    if friends.is_group_chosen { <Everyone/> } else { <Dispute own={own} rival={friends.rival}/> }
    if not friends.all.is_empty() { <Invite/> }
    if not friends.is_group_chosen { <BothLines own={own} rival={friends.rival}/> }
    if not friends.is_group_chosen and friends.all.has(friends.rival) {
      // With the key, the next friend gets new buttons, which the rest of a double click can't
      // press, and no name that was being typed for the last one.
      <div key={link.encode(friends.rival.sorter())} class="friend-actions">
        <Rename friend={friends.rival}/>
        <button class="ghost small forget" on.click={friends.forget(friends.rival)}>
          "Forget {friends.rival.title()}"
        </button>
      </div>
    }
  </div>
}

view People(title: Str, people: List<Friend>) {
  <div role="group" aria-label={title}>
    <span class="muted">{title}</span>
    for i, person in people key i {
      <button
        class="person"
        aria-pressed={person == friends.rival and not friends.is_group_chosen}
        on.click={friends.choose(person)}
      >
        {person.title()}
      </button>
    }
  </div>
}
