// Takes in friends' links, whether they're pasted or in the page's address.
import router
import widgets/toasts
import ./friend { who_is_waiting }
import ./link
import ./news
import ./on_show
import ./saved_book
import ./sorting

// Takes in the links in a text, and returns what's the matter if there's no friend in them.
pub fn receive(text: Str) -> Text? {
  found = link.find_in(text)
  others = found.sorters.filter(sorter => not saved_book.is_own(sorter))
  if others.is_empty() { return news.refusal(found) }

  new_count = saved_book.add_all(others)
  on_show.turn_to(if others.size > 1 { :everyone } else { :latest })
  on_show.set_comparing(sorting.own_line is not none)
  news.announce(new_count, found.cut_count)

  // The first screen says who's waiting, but the counter has no place for it.
  if others.size > 1 and sorting.current is not none and not on_show.is_comparing {
    toasts.show(who_is_waiting(saved_book.friends[..others.size].reversed()), duration: 12s)
  }

  none
}

// The friend's code is taken out of the address, or it would be passed on as the player's own.
task read_address {
  restart on router.fragment()

  fragment = router.fragment()
  if not fragment.starts_with(link.marker) { return }
  if receive("#{fragment}") is some(problem) { toasts.show(problem, duration: 12s) }
  router.replace("#")
}
