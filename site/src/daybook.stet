// The daybook, as it's kept in the browser. Each entry is one file under a key of its own, so it's
// saved whole or not at all, and no tab ever writes over another's.
import browser
import json { Json }
import page
import ./picture { Picture, is_cut_short }
import ./receipt { Receipt }

// A key is this, then the entry's place in the book, and then a random id.
pub const prefix = "daybook/"

const digits = 10

// A file has the size of its heading in `digits` digits, the heading, the small picture, and then
// the full one.
data Heading { receipt: Receipt, title: Text, small_size: Size }
Heading is Json { is_saved = true }

pub data Entry { key id: Text, receipt: Receipt, picture: Picture }

// Returns false if the browser wouldn't save it.
pub fn enter(receipt: Receipt, picture: Picture) -> Bool {
  // It writes one entry at most, and says that it has only if the browser said so.
  claim Storage.set_file.calls.size <= 1
  claim if result { Storage.set_file returned true } else { Storage.set_file never returned true }

  files = await Storage.files(prefix) else return false
  place = (files.filter_map(((id, _)) => place_of(id)).max() else 0) + 1
  heading =
    json.encode(Heading { receipt, title: picture.title, small_size: Files.size(picture.small) })
  file = File([heading.size.zero_pad(digits), heading, picture.small, picture.full], "entry")
  await Storage.set_file("{prefix}{place.zero_pad(digits)}-{page.uuid()}", file)
}

fn place_of(id: Str) -> Int? { (try id.strip_prefix(prefix)).cut('-').0.to_int() }

// Gives none if the file is damaged.
fn entry_in(id: Text, file: File) -> Entry? {
  length = try (try await Files.read_text(Files.slice(file, 0, digits))).to_int()
  small_at = digits + length
  text = try await Files.read_text(Files.slice(file, digits, small_at))
  heading = try json.try_decode<Heading>(text)
  if heading.small_size > Files.size(file) - small_at { return none }
  full_at = small_at + heading.small_size
  (small, full) =
    (Files.slice(file, small_at, full_at), Files.slice(file, full_at, Files.size(file)))
  if await is_cut_short(full) { return none }
  Entry { id, receipt: heading.receipt, picture: Picture(heading.title, full, small) }
}

pub fn newest() -> Entry? {
  files = try await Storage.files(prefix)
  for (id, file) in reverse files {
    if await entry_in(id, file) is some(entry) { return entry }
  }

  none
}

// The newest entry is first. `damaged` counts those that couldn't be read.
pub data Book { entries: List<Entry>, damaged: Int }

pub fn Book.takings(self) -> Int { @entries.sum(entry => entry.receipt.total) }

// Gives none if the browser refuses.
pub fn whole_book() -> Book? {
  files = try await Storage.files(prefix)

  // They're read all at once, since each wait can take as long as a frame.
  found = await all_of(files.reversed(), ((id, file)) => entry_in(id, file))
  entries = found.filter_map(entry => entry)
  Book { damaged: files.size - entries.size, entries }
}

// Returns false if the browser refuses.
pub fn tear_out(id: Str) -> Bool {
  claim before Storage.set_file(written, file) { written == id and file is none }

  await Storage.set_file(id, none)
}
