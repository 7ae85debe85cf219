// The tinker's notebook, which accounts for every drop and reports on every hole.
import browser
import icons { Icon }
import ./gestures
import ./labels
import ./notes { HoleNote, PanNote, note_on }
import ./rules/verdict { Verdict }
import ./workshop

// This much of the notebook's foot is blank, in pixels.
const bottom_padding = 12.0

live ledger = workshop.kitchen.ledger()
live pan_notes = workshop.kitchen.pans.map(pan => note_on(pan))

pub view Notebook() {
  var has_more = false

  fn measure(book: Element) {
    @has_more = F64(book.scroll_height - book.client_height) - book.scroll_top > bottom_padding
  }

  fn follow(book: HTMLElement) {
    observer = ResizeObserver(_ => measure(book))
    observer.observe(book)
    if book.first_element_child is some(pages) { observer.observe(pages) }
    book.on_scroll(_ => measure(book))
  }

  <div class="notebook" role="region" aria-label="Notebook" tabindex="0" on.mount={follow(element)}>
    <div class="pages">
      <section class="ledger">
        <h2>"All {@ledger.poured.with_commas()} drops"</h2>
        <dl>
          <Entry label="In a pan" drops={@ledger.in_pans}/>
          <Entry label="On the paper" drops={@ledger.on_paper}/>
          <Entry label="Gone as steam" drops={@ledger.as_steam}/>
          <Entry label="On the way down" drops={@ledger.falling}/>
        </dl>
      </section>
      for note in @pan_notes {
        <PanReport note={note} verdict={workshop.verdicts.get(note.model)}/>
      }
    </div>
    if @has_more {
      <p class="more">"Scroll for more"<Icon name={icons.chevrons_down}/></p>
    }
  </div>
}

view Entry(label: Str, drops: Int) {
  <div><dt>{label}</dt><dd>{drops.with_commas()}</dd></div>
}

view PanReport(note: PanNote, verdict: Verdict?) {
  fn take_down() {
    workshop.take_down(note.model)
    Window.focus("hang")
  }

  <section class="pan">
    <div class="heading">
      <h3>
        "{note.name}: "
        <em class.sealed={not note.holes.any(hole => hole.is_open)}>{note.state}</em>
      </h3>
      if note.model != :saucepan {
        <button
          class="small take-down"
          aria-label="Take down the {note.model.noun}"
          disabled={workshop.is_handed_back}
          on.click={take_down()}
        >
          "Take down"
        </button>
      }
    </div>
    <p>{note.contents}</p>
    for hole in note.holes { <HoleReport hole={hole}/> }
    if verdict is some(said) {
      <blockquote><i>"“{said.words}”"</i><small>"In the spoon: {said.evidence}"</small></blockquote>
    }
  </section>
}

// Pressing a hole's entry taps that hole, which saves aiming.
view HoleReport(hole: HoleNote) {
  <button
    class="plain hole"
    class.open={hole.is_open}
    disabled={workshop.is_handed_back}
    aria-description="Press to use: {labels.name_of(workshop.held)}"
    on.pointerenter={gestures.point_out(hole.at)}
    on.pointerleave={gestures.stop_pointing()}
    on.focus={gestures.point_out(hole.at)}
    on.blur={gestures.stop_pointing()}
    on.click={workshop.tap(hole.at)}
  >
    <span>"{hole.place}: {hole.state}"</span>
    <small>{hole.readings}</small>
  </button>
}
