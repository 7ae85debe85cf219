// Mending With the Soup In: patch a leaking saucepan while all that escapes paints a watercolor.
import site
import ./controls { Controls }
import ./daybook
import ./notebook { Notebook }
import ./sheet { Sheet }
import ./shelves { Shelves }
import ./workshop

const config = site.Config { wasm: ["site/src/painting/wash"] }

// The page writes nothing to the browser's storage, except to make an entry or tear one out.
claim never uses Storage.set except [daybook.enter, daybook.tear_out]

view Page() {
  <main class="workshop light">
    <header>
      <h1>"Mending " <span>"With the Soup In"</span></h1>
      <p>
        "The customer declines to take it out. Pick something up, then "
        <b>"tap to dab"</b>
        " or "
        <b>"hold to pour"</b>
        ", anywhere."
      </p>
    </header>
    <Shelves/>
    if workshop.stage is not :opening {
      <Sheet/>
      <aside class="notes">
        <Controls/>
        <Notebook/>
      </aside>
    }
  </main>
}
