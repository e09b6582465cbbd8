// The two ways to put a game away. Neither can be undone, so each asks first.
import widgets/dialog
import ./friends
import ./sorting

pub action start_over() {
  skip if running

  detail = "Your calls so far will be cleared, and you’ll get new fruit."
  if await dialog.confirm(
    "Start over?",
    detail: detail,
    accept: "Clear my calls",
    is_destructive: true,
  ) {
    back_to_welcome()
  }
}

// The player's line stays behind as a friend's, for the next person to compare theirs with.
pub action hand_over() {
  skip if running

  detail = "Your line is kept for the crate, and the rest of your results are cleared."
  if await dialog.confirm("Pass this device to a friend?", detail: detail, accept: "Pass it on") {
    if sorting.own_line is some(own) { friends.step_aside(own) }
    back_to_welcome()
  }
}

fn back_to_welcome() {
  sorting.discard()
  friends.set_comparing(false)
  Window.scroll_to("shop")
}
