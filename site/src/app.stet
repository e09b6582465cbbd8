import site
import widgets/dialog
import widgets/toasts
import ./counter { Counter }
import ./ending { Ending }
import ./keys
import ./picture
import ./sorting
import ./welcome { Welcome }

const config = site.Config { base: "./" }

// A game is never thrown away unless the player has said yes.
claim before sorting.discard(_) { dialog.confirm returned true }

view Page() {
  // The page is always light, so that two friends judge color against the same ground.
  <div id="shop" class="shop light" on.keydown={keys.press(event)}>
    <picture.Paints/>
    <div class="awning"></div>
    <main id="main" tabindex="-1">
      if sorting.current is some(played) {
        if sorting.own_line is some(line) and sorting.finished_round is none {
          <Ending played={played} own={line}/>
        } else {
          <Counter game={played}/>
        }
      } else {
        <Welcome/>
      }
    </main>
    <dialog.ConfirmDialog/>
    <toasts.ToastList/>
  </div>
}
