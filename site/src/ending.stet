// The last screen, with a tab for the player's own results and one for comparing.
import widgets/tabs
import ./compare { Compare }
import ./game { Game }
import ./line { Line }
import ./results { Results }

table Part | title: Str {
  own      | "Your fruit"
  friends  | "Compare with a friend"
}

pub view Ending(played: Game, own: Line) {
  var part = Part.own

  <div class="ending">
    <header>
      <b>"When Lemon Becomes Melon"</b>
      <tabs.Tabs
        id="parts"
        aria-label="Results"
        items={Part.all}
        selected={@part}
        on.select={@part = value}
      >
        view label(item) { {item.title} }
      </tabs.Tabs>
    </header>
    <tabs.Panel id="parts">
      match @part {
        :own => <Results played={played} line={own}/>
        :friends => <Compare own={own}/>
      }
    </tabs.Panel>
  </div>
}
