// The dialog in which the daybook is leafed through.
import storage
import widgets/dialog
import ./daybook { Book, Entry }
import ./receipt { in_pence }
import ./slip { Slip }
import ./workshop

pub view Leaves() {
  var book: Book? = none
  var is_loading = true
  var changes = 0
  var opened_id: Text? = none
  var has_failed_to_tear = false

  live other_tabs = storage.watch(daybook.prefix, on.outside_change: @changes += 1)
  live opened = @book?.entries.first_where(entry => @opened_id == some(entry.id))

  task load {
    restart on @changes

    @book = await daybook.whole_book()
    @is_loading = false
  }

  fn turn_back(id: Str) {
    @opened_id = none
    @has_failed_to_tear = false
    Window.focus("entry-{id}")
  }

  fn ask_to_tear_out(id: Text) {
    detail = "Its receipt and its painting will be lost, unless you've downloaded that."
    if await dialog.confirm(
      "Tear out this entry?",
      detail: detail,
      accept: "Tear it out",
      is_destructive: true,
    ) {
      @has_failed_to_tear = not await daybook.tear_out(id)
      if not @has_failed_to_tear and edit @book is some(book) {
        book.entries.retain(entry => entry.id != id)
      }

      @changes += 1
    }
  }

  fn close() {
    if @opened is some(entry) { turn_back(entry.id) } else { workshop.read_daybook(false) }
  }

  <dialog.Dialog
    class="leaves"
    class.wide={@opened is not none}
    aria-label="The daybook"
    on.close={close()}
  >
    if @opened is some(entry) {
      <Slip receipt={entry.receipt} picture={entry.picture}/>
      <div class="row">
        if @has_failed_to_tear { <p role="alert">"This browser wouldn't tear it out."</p> }
        <button on.click={await ask_to_tear_out(entry.id)}>"Tear out"</button>
        <button class="end" on.click={Files.download(entry.picture.full)}>
          "Download the painting"
        </button>
        <button class="primary" on.click={close()}>"Back"</button>
      </div>
    } else {
      <h3 tabindex="-1" autofocus>"The Daybook"</h3>
      if @book is some(book) {
        <Contents book={book} on.open={@opened_id = value}/>
      } else if @is_loading {
        <p role="status">"Finding the place…"</p>
      } else {
        <p role="alert">"This browser won't let the daybook be opened."</p>
      }
      <div class="row">
        if @book is some(book) { <p class="takings">"Takings: {in_pence(book.takings())}"</p> }
        <button class="primary end" on.click={close()}>"Close"</button>
      </div>
    }
  </dialog.Dialog>
}

view Contents(book: Book, on.open: Text) {
  if book.damaged > 0 {
    <p role="alert">"{book.damaged.with_noun("entry", "entries")} couldn't be read."</p>
  }
  if book.entries.is_empty() {
    <p class="blank">
      "Nothing is entered yet. Mend a saucepan and press “Hand it back”, and its receipt will be kept here."
    </p>
  } else {
    <ol>
      for entry in book.entries {
        <li><Line entry={entry} on.open={on.open(entry.id)}/></li>
      }
    </ol>
  }
}

view Line(entry: Entry, on.open) {
  <button id="entry-{entry.id}" class="plain entry" on.click={on.open()}>
    <img file={entry.picture.small} alt={entry.picture.title} loading="lazy"/>
    <span>
      <b>{entry.receipt.heading()}</b>
      <i>"“{entry.receipt.verdict}”"</i>
    </span>
    <strong>{in_pence(entry.receipt.total)}</strong>
  </button>
}
