// The last screen, with a tab for the player's own results and one for comparing.
import widgets/tabs
import ./compare { Compare }
import ./fresh_start
import ./game { Game }
import ./line { Line }
import ./on_show
import ./results { Results }
import ./saved_book

table Part | title: Str {
  own      | "Your fruit"
  friends  | "Compare with a friend"
}

pub view Ending(played: Game, own: Line) {
  live part = if on_show.is_comparing { Part.friends } else { Part.own }

  <div class="ending">
    <header>
      <b>"When Lemon Becomes Melon"</b>
      <tabs.Tabs
        id="parts"
        aria-label="Results"
        items={Part.all}
        selected={@part}
        on.select={on_show.set_comparing(value == :friends)}
      >
        view label(item) { {item.title} }
      </tabs.Tabs>
    </header>
    <tabs.Panel id="parts">
      match @part {
        :own => <Results played={played} line={own}>
          <ToCrate/>
          <button class="ghost" on.click={fresh_start.start_over()}>"Start over"</button>
        </Results>
        :friends => <Compare own={own}/>
      }
    </tabs.Panel>
  </div>
}

view ToCrate() {
  <button
    class="primary large"
    on.click={
      if on_show.is_group_chosen {
        on_show.choose(:everyone)
      } else if saved_book.friends.first() is some(friend) {
        on_show.choose_rival(friend)
      }

      on_show.set_comparing(true)
      Window.focus("main")
      Window.scroll_to("shop")
    }
  >
    if on_show.is_group_chosen {
      "Open the group’s crate"
    } else if saved_book.friends.first() is some(friend) {
      "Open your crate with {friend.title()}"
    } else {
      "Start an argument"
    }
  </button>
}
