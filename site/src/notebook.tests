import test_tabs { BrowserTab, becomes_true, css, wait }
import ./helpers {
  color_on, hand_back, hold_with, open_on_saucepan, open_with_pans, open_workshop, point_at,
  solder_every_hole, tap_with, use_on_hole,
}

with test_tabs

// In a pan, on the paper, gone as steam, and on the way down.
fn figures(tab: BrowserTab) -> List<Int> {
  tab.texts(css(".ledger dd"))
    .map(text => text.replace(",", "").to_int() else panic("not a number"))
}

test "the ledger puts each drop in the right place, and adds up" {
  set_time_limit(2m)
  tab = open_workshop()
  tab.click("Pause")
  before = figures(tab)
  expect before.sum() == 1460 and before[1] > before[2] > before[3] > 0
  tap_with(tab, "Tomato", 200.0, 700.0)
  tap_with(tab, "Rivet", 420.0, 315.0)
  for _ in 0..2 { tap_with(tab, "Barley", 450.0, 220.0) }
  wait(1s)
  expect figures(tab) == [before[0] + 1, before[1] + 4, before[2], before[3] + 8]
  expect tab.texts(css(".ledger h2")) == ["All 1,473 drops"]
  tab.click("Carry on")
  wait(3s)
  expect figures(tab).sum() == 1473 and figures(tab)[2] > before[2]
}

test "rag, blowlamp and solder mend the saucepan with the soup in" {
  set_time_limit(2m)
  tab = open_workshop()
  expect tab.texts(css(".pan h3")) == ["Saucepan: 4 leaks"]
  solder_every_hole(tab)
  wait(4s)
  expect tab.texts(css(".pan h3")) == ["Saucepan: mended, with the soup in"]
  expect tab.texts(css(".caption")) == ["Mended, with the soup in. The tinker is overjoyed."]
  expect tab.texts(css(".hole span"))
    == ["Left wall", "Mid floor", "Right floor", "Right wall"].map(
      place => "{place}: solder, holding"
    )
  expect figures(tab)[3] == 0
  wait(5s)
  expect tab.count(css(".caption:empty")) == 1
}

test "a pan that's hung underneath collects a soup of its own, and can be holed in turn" {
  set_time_limit(2m)
  tab = open_workshop()
  tab.click("Hang a pan")
  expect tab.texts(css(".pan h3"))[1] == "Milk pan: sound"
  hold_with(tab, "Tomato", 380.0, 470.0, 1s)
  wait(1s)
  expect tab.texts(css(".pan p"))[1].starts_with("Tomato, ")
  tap_with(tab, "Punch", 410.0, 560.0)
  expect tab.texts(css(".pan h3"))[1] == "Milk pan: 1 leak"
  for _ in 0..3 { tab.click("Hang a pan") }
  expect tab.count(css(".pan")) == 5 and tab.is_disabled("Hang a pan")
}

fn second_hole(tab: BrowserTab) -> Text { tab.texts(css(".hole span"))[1] }

test "a hole's entry says that the rag holds it, and how fast it runs as it's punched wider" {
  set_time_limit(2m)
  tab = open_workshop()
  tab.click("Pause")
  expect second_hole(tab) == "Mid floor: dripping"
  use_on_hole(tab, "Rag", 2)
  expect second_hole(tab) == "Mid floor: held by the rag"
  for state in ["dribbling", "gushing", "gushing"] {
    use_on_hole(tab, "Punch", 2)
    expect second_hole(tab) == "Mid floor: {state}"
  }

  wait(400ms)
  expect tab.texts(css(".caption")) == ["The tinker makes matters worse."]
}

test "a hole in an empty pan is only open, and a patch on it comes too late" {
  set_time_limit(2m)
  tab = open_with_pans(1)
  tab.click("Pause")
  tap_with(tab, "Punch", 440.0, 580.0)
  expect tab.texts(css(".pan h3"))[1] == "Milk pan: 1 leak"
  expect tab.texts(css(".hole span"))[4..] == ["Mid floor: open"]
  tap_with(tab, "Pitch", 440.0, 589.0)
  expect tab.texts(css(".pan h3"))[1] == "Milk pan: mended, too late"
}

test "each hole's weight is the depth of the soup above it" {
  set_time_limit(2m)
  tab = open_workshop()
  tab.click("Pause")

  // 1,800 drops would be 160 deep, and the holes in the walls are 50 and 70 above the floor.
  depth = (figures(tab)[0] * 160).ceil_div(1800)
  readings = tab.texts(css(".hole small")).map(text => Text(text.cut(' ').1 else ""))
  expect readings == [depth - 50, depth, depth, depth - 70].map(weight => "wet, weight {weight}")
}

// Whether the hand's ring is drawn round each hole, going by where it would cross the tin.
fn rings(tab: BrowserTab) -> List<Bool> {
  wait(400ms)
  [(290.0, 279.0), (439.0, 310.0), (561.0, 310.0), (610.0, 259.0)].map(((x, y)) => {
    color = color_on(tab, "#scene", x, y)
    color.r > color.g + 40 and color.b > color.g
  })
}

test "a hole's entry shows which hole it is, to the keyboard as to the mouse" {
  set_time_limit(2m)
  tab = open_workshop()
  tab.click("Pause")
  for uses_keys in [false, true] {
    for hole in 0..4 {
      entry = css(".hole:nth-of-type({hole + 1})")
      if uses_keys { tab.focus(entry) } else { tab.hover(entry) }
      expect rings(tab) == List.filled_by(4, other => other == hole)
    }

    if uses_keys { tab.focus("Carry on") } else { tab.hover("Carry on") }
    expect not rings(tab).has(true)
  }
}

test "a pour on the sheet goes on, though the focus and the mouse leave a hole's entry" {
  set_time_limit(2m)
  tab = open_workshop()
  entry = css(".hole:nth-of-type(1)")
  tab.focus(entry)
  point_at(tab, 750.0, 100.0)
  tab.pointer_down()
  wait(1s)
  tab.pointer_up()
  poured = figures(tab).sum()
  expect poured > 1464
  tab.hover(entry)
  tab.key_down("space")
  tab.hover("Pause")
  wait(1s)
  expect figures(tab).sum() > poured + 4
}

fn places(tab: BrowserTab) -> List<Text> {
  tab.texts(css(".hole span")).map(entry => Text(entry.cut(':').0))
}

test "holes that would share a name are numbered, and the others aren't" {
  set_time_limit(2m)
  expect places(open_on_saucepan(4)) == [
    "Left wall 1", "Left wall 2", "Left floor", "Mid floor", "Right floor 1", "Right floor 2",
    "Right wall",
  ]
  expect places(open_workshop()) == ["Left wall", "Mid floor", "Right floor", "Right wall"]
}

test "a notebook that runs out of sight says so, until its last pan shows" {
  set_time_limit(2m)
  tab = open_workshop()
  tab.resize(1280, 800)
  tab.click("Pause")
  expect not tab.is_visible("Scroll for more")
  for _ in 0..4 { tab.click("Hang a pan") }
  expect becomes_true(5s, () => tab.is_visible("Scroll for more"))
  book = tab.bounding_box(css(".notebook"))
  expect book.overlaps(tab.bounding_box(css(".more")))
  expect not book.overlaps(tab.bounding_box(css(".pan:last-child p")))
  tab.press_in(css(".notebook"), "end")
  expect becomes_true(1m, () => not tab.is_visible("Scroll for more"))
  expect book.overlaps(tab.bounding_box(css(".pan:last-child p")))
  tab.press("home")
  expect becomes_true(1m, () => tab.is_visible("Scroll for more"))

  // On a phone it's the page that scrolls.
  tab.resize(390, 800)
  expect becomes_true(5s, () => not tab.is_visible("Scroll for more"))
}

fn pan_names(tab: BrowserTab) -> List<Text> {
  tab.texts(css(".pan h3")).map(heading => Text(heading.cut(':').0))
}

// Whether each of the four is drawn where it's first hung.
fn drawn_pans(tab: BrowserTab) -> List<Bool> {
  wait(400ms)
  [(400.0, 540.0), (400.0, 680.0), (470.0, 820.0), (290.0, 830.0)].map(
    ((x, y)) => color_on(tab, "#scene", x, y).a == 255
  )
}

// The pudding basin's string is the one that has bare paper behind it.
fn has_string(tab: BrowserTab) -> Bool {
  [289.0, 290.0, 291.0].any(x => color_on(tab, "#scene", x, 600.0).a > 0)
}

test "each pan but the saucepan has a button that takes it down, and leaves the rest" {
  set_time_limit(2m)
  tab = open_with_pans(0)
  expect tab.count(css(".take-down")) == 0
  for _ in 0..4 { tab.click("Hang a pan") }
  expect tab.texts(css(".take-down")) == List.filled(4, Text("Take down"))
  expect tab.is_disabled("Hang a pan") and drawn_pans(tab) == [true, true, true, true]
  expect has_string(tab)
  tab.click("Take down the skillet")
  expect tab.texts(css(".caption")) == ["The skillet is taken down."]
  expect pan_names(tab) == ["Saucepan", "Milk pan", "Tin mug", "Pudding basin"]
  expect tab.is_enabled("Hang a pan") and tab.is_focused("Hang a pan")
  expect drawn_pans(tab) == [true, false, true, true]
  for pan in ["pudding basin", "milk pan", "tin mug"] { tab.click("Take down the {pan}") }
  expect pan_names(tab) == ["Saucepan"] and not drawn_pans(tab).has(true)
  expect not has_string(tab)
}

test "a pan comes back sound and empty, in its old place in the notebook" {
  set_time_limit(2m)
  tab = open_with_pans(4)
  tap_with(tab, "Punch", 440.0, 710.0)
  tap_with(tab, "Rivet", 500.0, 680.0)
  wait(1s)
  expect tab.texts(css(".pan h3"))[2] == "Skillet: 1 leak"
  expect tab.texts(css(".pan p"))[2].starts_with("Rivet, 1 drop")
  for button in ["Take down the tin mug", "Take down the skillet", "Hang a pan"] {
    tab.click(button)
  }

  expect tab.texts(css(".pan h3"))[1..]
    == ["Milk pan: sound", "Skillet: sound", "Pudding basin: sound"]
  expect tab.texts(css(".pan p"))[2] == "Empty"
  tab.click("Hang a pan")
  expect pan_names(tab) == ["Saucepan", "Milk pan", "Skillet", "Tin mug", "Pudding basin"]
  expect tab.is_disabled("Hang a pan")
}

test "the keys take a pan down and hang it again during a pause, but not while he watches" {
  set_time_limit(2m)
  tab = open_with_pans(1)
  tab.click("Pause")
  expect drawn_pans(tab)[0]
  tab.focus(css(".hole:nth-of-type(4)"))
  tab.press("tab")
  expect tab.is_focused("Take down the milk pan")
  tab.press("enter")
  expect not drawn_pans(tab)[0]
  expect tab.is_visible("Carry on") and tab.is_focused("Hang a pan")
  tab.press("enter")
  expect drawn_pans(tab)[0] and pan_names(tab) == ["Saucepan", "Milk pan"]
  hand_back(tab)
  expect tab.is_disabled("Take down the milk pan")
}

test "the ledger follows the soup of a pan that's taken down, once a pause is over" {
  set_time_limit(2m)
  tab = open_with_pans(1)
  for _ in 0..5 { tap_with(tab, "Tomato", 450.0, 540.0) }
  wait(1s)
  tab.click("Pause")
  before = figures(tab)
  tab.click("Take down the milk pan")
  wait(1s)
  expect figures(tab) == [before[0] - 20, before[1], before[2], 20]
  tab.click("Carry on")
  wait(3s)
  expect (figures(tab)[1], figures(tab)[3]) == (before[1] + 20, 0)
}

test "on a phone, a finger takes a pan down, with the sheet still in view" {
  set_time_limit(2m)
  tab = open_with_pans(4)
  tab.resize(360, 740)
  expect not tab.overflows_horizontally(css("html"))
  expect tab.bounding_box("Take down the pudding basin").height >= 24.0
  tab.tap("Take down the pudding basin")
  expect pan_names(tab).last() == "Tin mug" and tab.is_focused("Hang a pan")
  (sheet, button) = (tab.bounding_box(css("#scene")), tab.bounding_box("Hang a pan"))
  expect 0.0 <= sheet.y and sheet.y + sheet.height <= button.y <= 740.0 - button.height
}
