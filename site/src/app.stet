import site
import ./counter { Counter }
import ./keys
import ./picture
import ./sorting
import ./welcome { Welcome }

const config = site.Config { base: "./" }

view Page() {
  // The page is always light, so that two friends judge color against the same ground.
  <div class="shop light" on.keydown={keys.press(event)}>
    <picture.Paints/>
    <div class="awning"></div>
    <main>
      if sorting.current is some(game) {
        <Counter game={game}/>
      } else {
        <Welcome>
          <button class="primary large" on.click={sorting.start()}>"Start sorting"</button>
        </Welcome>
      }
    </main>
  </div>
}
