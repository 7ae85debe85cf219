// The two shelves, from which the tinker holds one thing at a time.
import browser
import ./drawing/ink
import ./drawing/items
import ./labels
import ./rules/hand { Item }
import ./workshop

pub view Shelves() {
  <div class="shelves">
    <Shelf title="Metalwork" stock={labels.metalwork}/>
    <Shelf title="Groceries" stock={labels.groceries}/>
    <p class="advice"><b>"{labels.name_of(workshop.held)}. "</b>{labels.advice(workshop.held)}</p>
  </div>
}

view Shelf(title: Str, stock: [Item]) {
  <section aria-label={title}>
    <h2>{title}</h2>
    <div class="shelf">
      for index, item in stock key index {
        <button
          class="plain"
          disabled={workshop.is_handed_back}
          aria-pressed={item == workshop.held}
          on.click={workshop.pick_up(item)}
        >
          <canvas
            width="144"
            height="144"
            aria-hidden="true"
            on.mount={draw_item(element, item)}
          ></canvas>
          <span>{labels.name_of(item)}</span>
        </button>
      }
    </div>
  </section>
}

fn draw_item(canvas: HTMLCanvasElement, item: Item) {
  pen = canvas.get_context("2d") else return
  pen.scale(3, 3)
  pen.line_join = :round
  pen.line_cap = :round
  ink.sketch(pen, items.picture_of(item), width: 1.4)
}
