// The group: who has a seat, and what they'd dispute.
import ./book { seat_count }
import ./dispute { GroupDispute }
import ./friends
import ./link { Sorter }

pub view Everyone() {
  <Seats/>
  if friends.seated.size < 2 {
    <h1>
      if friends.seated.is_empty() {
        "Seat two people or more, to see what they’d dispute"
      } else {
        "Seat someone else, to see what they’d dispute"
      }
    </h1>
  } else {
    <GroupDispute people={friends.seated}/>
  }
}

view Seats() {
  <fieldset class="seats">
    <legend>"{friends.seated.size} of {seat_count} seats taken"</legend>
    for friend in friends.all.reversed() key friend.title() {
      <Seat who={friend.sorter()} title={friend.title()} is_seated={friend.is_seated}/>
    }
    <Seat who={none} title="You" is_seated={friends.is_seated}/>
  </fieldset>
}

view Seat(who: Sorter?, title: Str, is_seated: Bool) {
  <label>
    <input
      type="checkbox"
      aria-label="Seat {title}"
      checked={is_seated}
      on.change={friends.set_seated(who, checked)}
    />
    <span>{title}</span>
  </label>
}
