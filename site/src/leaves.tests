import codec
import test_tabs { BrowserTab, becomes_true, css, role, wait }
import ./helpers {
  finish_job, hand_back, open_workshop, reload, saucepan_on_the_fire, solder_every_hole,
  wait_for_receipt, width_of,
}

with test_tabs

const first = "Saucepan No. 1, of leek and beet"
const second = "Saucepan No. 2, of beet and blue cabbage"

// Each entry's heading and total, and then the takings.
fn contents(tab: BrowserTab) -> List<Text> { tab.texts(css(".entry b, .entry strong, .takings")) }

fn comes_to_show(tab: BrowserTab, expected: List<Text>) -> Bool {
  becomes_true(1m, () => contents(tab) == expected)
}

fn open_entry(tab: BrowserTab, place: Int) { tab.click(css("li:nth-child({place}) .entry")) }

test "an empty daybook says how to fill it, and the kitchen waits while it's open" {
  set_time_limit(2m)
  tab = open_workshop()
  tab.click("Daybook")
  ledger = tab.texts(css(".ledger"))
  expect comes_to_show(tab, ["Takings: 0d"])
  expect tab.has_text(css(".blank"), "press “Hand it back”")
  wait(2s)
  expect tab.texts(css(".ledger")) == ledger
  tab.press("escape")
  wait(2s)
  expect tab.texts(css(".ledger")) != ledger
}

test "two entries survive a reload, each with its own receipt and painting, until one is torn out" {
  set_time_limit(6m)
  tab = open_workshop()
  solder_every_hole(tab)
  older = finish_job(tab)
  solder_every_hole(tab)
  newer = finish_job(tab)
  reload(tab)
  expect saucepan_on_the_fire(tab) == 3
  tab.click("Daybook")

  // These are 30d and 24d for the holes, less 2d each for the soup, and a tip.
  expect comes_to_show(tab, [second, "31d", first, "25d", "Takings: 56d"])
  titles = [1, 2].map(place => tab.name_of(css("li:nth-child({place}) img")))
  expect titles[0] != titles[1]
  for index, receipt in [newer, older] {
    open_entry(tab, index + 1)
    expect tab.texts(css(".slip .paper")) == [receipt]
    for button in ["Download the painting", "Back"] { tab.click(button) }
  }

  wait(1s)
  files = tab.downloads()
  expect files.map(file => file.name) == [titles[0] + ".png", titles[1] + ".png"]
  expect files.all(file => width_of(file) == 2000) and files[0].body != files[1].body

  open_entry(tab, 1)
  for button in ["Tear out", "Cancel", "Back"] { tab.click(button) }
  wait(1s)
  expect tab.count(css(".entry")) == 2
  open_entry(tab, 1)
  for button in ["Tear out", "Tear it out"] { tab.click(button) }
  expect comes_to_show(tab, [first, "25d", "Takings: 25d"])
  reload(tab)
  expect saucepan_on_the_fire(tab) == 2
  tab.click("Daybook")
  expect comes_to_show(tab, [first, "25d", "Takings: 25d"])
}

test "an entry is just as it was, after one that couldn't be saved and beside a damaged one" {
  set_time_limit(4m)
  tab = open_workshop()
  solder_every_hole(tab)
  hand_back(tab)
  receipt = wait_for_receipt(tab)
  for button in ["Download the painting", "Close"] { tab.click(button) }
  tab.set_storage_full(true)
  _ = finish_job(tab)
  tab.click("Lose it")
  tab.set_storage_full(false)
  tab.store_file("daybook/0000000002-damaged", "soup".bytes)
  tab.click("Daybook")
  expect comes_to_show(tab, [first, "25d", "Takings: 25d"])
  expect tab.texts(role(:alert)) == ["1 entry couldn't be read."]
  open_entry(tab, 1)
  expect tab.texts(css(".slip .paper")) == [receipt]
  tab.click("Download the painting")
  wait(1s)
  files = tab.downloads()
  expect files.size == 2 and files[0] == files[1]
}

test "an entry that's cut short, even by a byte, counts as damaged" {
  set_time_limit(6m)
  tab = open_workshop()
  solder_every_hole(tab)
  hand_back(tab)
  _ = wait_for_receipt(tab)
  for button in ["Download the painting", "Close"] { tab.click(button) }
  _ = finish_job(tab)
  tab.click("Daybook")
  expect comes_to_show(tab, [second, "0d", first, "25d", "Takings: 25d"])
  id = tab.attribute(css("li:nth-child(1) .entry"), "id") else panic("an entry has an id")
  key = id["entry-".size..]
  whole = tab.stored_file(key) else panic("a listed entry is stored")
  for size in [whole.body.size / 2, whole.body.size - 1] {
    tab.store_file(key, whole.body[..size])
    reload(tab)
    expect saucepan_on_the_fire(tab) == 2
    tab.click("Daybook")
    expect comes_to_show(tab, [first, "25d", "Takings: 25d"])
    expect tab.texts(role(:alert)) == ["1 entry couldn't be read."]
  }

  open_entry(tab, 1)
  tab.click("Download the painting")
  wait(1s)
  files = tab.downloads()
  expect files.size == 2 and files[0] == files[1]
}

// An entry in the layout that people already have saved, with one pixel for each picture.
const saved_heading = concat([
  `{"receipt":{"job_number":0,"soup":"leek and beet","holes":[],"returned":"","verdict":"Leek.",`,
  `"aside":"","lines":[],"remark":null,"total":7},"title":"Study in beet","small_size":69}`,
])

const saved_png = codec.from_hex(
  "89504e470d0a1a0a0000000d4948445200000001000000010802000000907753de0000000c49444154789c6398a31c"
    + "040002700112fb1d99d20000000049454e44ae426082"
) else panic("it's hex")

test "a saved entry reads whole, and is damaged if it's cut at any byte at all" {
  set_time_limit(4m)
  whole = concat([saved_heading.size.zero_pad(10), saved_heading, saved_png, saved_png])
  tab = open_workshop()

  // A hidden tab isn't drawn after each write, which would be slow.
  tab.hide()
  for size in 0..=whole.size {
    tab.store_file("daybook/{size.zero_pad(10)}-cut", whole[..size])
  }

  tab.show()
  tab.click("Daybook")
  expect becomes_true(1m, () => tab.count(role(:alert)) == 1)
  expect tab.texts(role(:alert)) == ["{whole.size} entries couldn't be read."]
  expect contents(tab) == [first, "7d", "Takings: 7d"]
  open_entry(tab, 1)
  tab.click("Download the painting")
  wait(1s)
  expect tab.downloads().map(file => (file.name, file.body)) == [("Study in beet.png", saved_png)]
}

test "two tabs that hand back at once keep both entries, and each sees the other tear one out" {
  set_time_limit(5m)
  tabs = [open_workshop(), open_workshop()]
  for tab in tabs { hand_back(tab) }
  for tab in tabs {
    _ = wait_for_receipt(tab)
    for button in ["Close", "Daybook"] { tab.click(button) }
  }

  for tab in tabs {
    expect comes_to_show(tab, [first, "0d", first, "0d", "Takings: 0d"])
    open_entry(tab, 1)
  }

  for button in ["Tear out", "Tear it out"] { tabs[0].click(button) }
  for tab in tabs { expect comes_to_show(tab, [first, "0d", "Takings: 0d"]) }
}

test "a job can be handed back, looked up and torn out by the keys alone" {
  set_time_limit(3m)
  tab = open_workshop()
  tab.press_in("Hand it back", "enter")
  tab.press("enter")
  expect tab.is_focused("Pause")
  _ = wait_for_receipt(tab)

  // Keys that were meant for Pause don't close the receipt.
  for key in ["space", "enter", "tab", "tab"] { tab.press(key) }
  expect tab.is_focused("Close")
  tab.press("enter")
  expect tab.is_focused(css("#scene"))
  tab.press_in("Daybook", "enter")
  expect comes_to_show(tab, [first, "0d", "Takings: 0d"])
  for key in ["tab", "enter"] { tab.press(key) }
  expect tab.is_focused(css(".slip"))
  tab.press("escape")
  expect tab.is_focused(css(".entry"))
  for key in ["enter", "tab", "enter"] { tab.press(key) }
  tab.press_in("Tear it out", "enter")
  expect comes_to_show(tab, ["Takings: 0d"])
  tab.press("tab")
  expect tab.is_focused("Close")
}

fn is_in_view(tab: BrowserTab, target: Str, width: Int, height: Int) -> Bool {
  box = tab.bounding_box(target)
  0.0 <= box.x <= F64(width) - box.width and 0.0 <= box.y <= F64(height) - box.height
}

test "on a phone, either way up, the countdown and each dialog's buttons are in view" {
  set_time_limit(4m)
  (width, height) = each((360, 740), (740, 360))
  tab = open_workshop()
  tab.resize(width, height)
  tab.click("Hand it back")
  expect is_in_view(tab, css("dialog"), width, height)
  tab.click("Hand it over")
  expect is_in_view(tab, role(:timer), width, height)
  expect width > height or is_in_view(tab, "Pause", width, height)
  _ = wait_for_receipt(tab)
  for button in ["Download the painting", "Close", "Daybook", css(".entry"), "Back", "Close"] {
    if button != "Daybook" {
      expect becomes_true(1m, () => is_in_view(tab, button, width, height))
      expect not tab.overflows_horizontally(css("dialog"))
    }

    tab.click(button)
  }
}
