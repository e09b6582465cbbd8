import site
import ./picture
import ./welcome { Welcome }

const config = site.Config { base: "./" }

view Page() {
  // The page is always light, so that two friends judge color against the same ground.
  <div class="shop light">
    <picture.Paints/>
    <div class="awning"></div>
    <main><Welcome><button class="primary large">"Start sorting"</button></Welcome></main>
  </div>
}
