// Mending With the Soup In: patch a leaking saucepan while all that escapes paints a watercolor.
import site
import ./sheet { Sheet }

const config = site.Config { wasm: ["site/src/painting/wash"] }

view Page() {
  <main class="workshop light">
    <Sheet/>
  </main>
}
