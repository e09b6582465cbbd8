// The tab where the player picks someone to compare lines with.
import icons { Icon }
import widgets/toasts
import ./dispute { BothLines, Dispute }
import ./everyone { Everyone }
import ./friend { Friend }
import ./invite { Invite }
import ./line { Line }
import ./link
import ./names { group_title }
import ./news
import ./on_show
import ./person { Duo, Person }
import ./regulars { regulars }
import ./rename { Rename }
import ./saved_book

pub view Compare(own: Line) {
  live duo = Duo { first: Person.from_friend(on_show.rival), second: Person.player(own) }

  <div class="compare">
    // Until there's a friend, finding one comes before the crate.
    if saved_book.friends.is_empty() { <Invite/> }
    <p class="news" role="status">{news.text}</p>
    <div class="people">
      if not saved_book.friends.is_empty() { <People title="Friends" people={saved_book.friends}/> }
      if saved_book.has_group {
        <button
          class="person"
          aria-pressed={on_show.is_group_chosen}
          on.click={on_show.choose(:everyone)}
        >
          <Icon name={icons.users}/>{group_title}
        </button>
      }
      <People title="Made-up regulars" people={regulars}/>
    </div>
    if on_show.is_group_chosen { <Everyone/> } else { <Dispute duo={@duo}/> }
    if not saved_book.friends.is_empty() { <Invite/> }
    if not on_show.is_group_chosen { <BothLines duo={@duo}/> }
    if not on_show.is_group_chosen and saved_book.friends.has(on_show.rival) {
      // With the key, the next friend gets new buttons, which the rest of a double click can't
      // press, and no name that was being typed for the last one.
      <div key={link.encode(on_show.rival.sorter())} class="friend-actions">
        <Rename friend={on_show.rival}/>
        <button class="ghost small forget" on.click={forget(on_show.rival)}>
          "Forget {on_show.rival.title()}"
        </button>
      </div>
    }
  </div>
}

// This is outside the view, so that Undo still works once the player has left this tab.
action forget(friend: Friend) {
  overlap if running

  news.clear()
  forgotten = saved_book.remove(friend) else friend
  if await toasts.show_with_button("{friend.title()} is forgotten.", "Undo") {
    saved_book.bring_back(forgotten)
    on_show.turn_to(:latest)
  }
}

view People(title: Str, people: List<Friend>) {
  <div role="group" aria-label={title}>
    <span class="muted">{title}</span>
    for i, person in people key i {
      <button
        class="person"
        aria-pressed={person == on_show.rival and not on_show.is_group_chosen}
        on.click={on_show.choose_rival(person)}
      >
        {person.title()}
      </button>
    }
  </div>
}
