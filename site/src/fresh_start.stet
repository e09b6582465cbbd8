// The two ways to put a game away. Neither can be undone, so each asks first.
import widgets/dialog
import widgets/toasts
import ./game { Game }
import ./on_show
import ./saved_book
import ./sorting

pub action start_over() {
  skip if running

  shown = sorting.current else return
  detail = "Your calls so far will be cleared, and you’ll get new fruit."
  if await dialog.confirm(
    "Start over?",
    detail: detail,
    accept: "Clear my calls",
    is_destructive: true,
  ) {
    put_away(shown)
  }
}

// The player's line stays behind as a friend's, for the next person to compare theirs with.
pub action hand_over() {
  skip if running

  shown = sorting.current else return
  own = shown.own_line() else return
  detail = "Your line is kept for the crate, and the rest of your results are cleared."
  if await dialog.confirm("Pass this device to a friend?", detail: detail, accept: "Pass it on") {
    // The game goes first, which makes room for its line if the browser's storage is full.
    if put_away(shown) {
      saved_book.step_aside(own)
      on_show.turn_to(:latest)
    }
  }
}

// A yes is only for the game that was on show when it was asked.
fn put_away(shown: Game) -> ignorable Bool {
  if not sorting.discard(shown) {
    toasts.show("Your game has changed in another tab, so it hasn’t been cleared here.")
    return false
  }

  on_show.set_comparing(false)
  Window.scroll_to("shop")
  true
}
