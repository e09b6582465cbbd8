// The group: who has a seat, and what they'd dispute.
import icons { Icon }
import widgets/toasts
import ./book { seat_count }
import ./dispute { BothLines, Dispute, GroupDispute }
import ./every_pair { EveryPair }
import ./invite { SendGroup }
import ./link { Sorter }
import ./names { player_title }
import ./on_show
import ./saved_book

pub view Everyone() {
  // The id of the button that opened a pair, which gets the focus back.
  var opener = ""

  if on_show.open_pair is some(duo) {
    <button
      id="back"
      class="ghost back"
      on.click={
        on_show.choose(:everyone)
        Window.focus(@opener)
      }
    >
      <Icon name={icons.arrow_left}/>"Back to everyone"
    </button>
    <Dispute duo={duo}/>
    <BothLines duo={duo}/>
    return
  }

  <Seats/>
  if saved_book.seated.size < 2 {
    <h1>
      if saved_book.seated.is_empty() {
        "Seat two people or more, to see what they’d dispute"
      } else {
        "Seat someone else, to see what they’d dispute"
      }
    </h1>
  } else {
    <GroupDispute people={saved_book.seated}/>
    <SendGroup/>
    <EveryPair
      people={saved_book.seated}
      on.open={
        @opener = value
        Window.focus("back")
        Window.scroll_to("back")
      }
    />
  }
}

view Seats() {
  <fieldset class="seats">
    <legend>"{saved_book.seated.size} of {seat_count} seats taken"</legend>
    for friend in saved_book.friends.reversed() key friend.title() {
      <Seat who={friend.sorter()} title={friend.title()} is_seated={friend.is_seated}/>
    }
    <Seat who={none} title={player_title} is_seated={saved_book.is_seated}/>
  </fieldset>
}

view Seat(who: Sorter?, title: Str, is_seated: Bool) {
  fn set_seated(is_in: Bool) {
    // A pair that closed when another tab sat one of them out mustn't open again.
    on_show.turn_to(:everyone)
    if not saved_book.set_seated(who, is_in) {
      toasts.show("The seats are full. Sit someone else out first.")
    }
  }

  <label>
    <input
      type="checkbox"
      aria-label="Seat {title}"
      checked={is_seated}
      on.change={set_seated(checked)}
    />
    <span>{title}</span>
  </label>
}
