import test_tabs { BrowserTab, becomes_true, css, wait }
import ./helpers { bare_paper, color_on, open_on_touch_screen, open_workshop, tap_with }
import ./rules/job { jobs }
import ./rules/kitchen { Kitchen }

with test_tabs

test "the page opens on a painting of where the first drips fell" {
  set_time_limit(2m)
  tab = open_workshop()
  var kitchen = Kitchen(jobs[0])
  for _ in 0..120 { kitchen.advance() }
  stains =
    kitchen.take_reports().filter(report => report.what is :stained(stuff) and stuff != :water)
  expect stains.size > 3
  for stain in stains {
    expect color_on(tab, "#wash", stain.at.x, stain.at.y) != bare_paper
  }

  expect color_on(tab, "#wash", 450.0, 80.0) == bare_paper
}

test "the soup is drawn as deep as it is" {
  set_time_limit(2m)
  tab = open_workshop()

  // About 1,300 drops are left of the 1,800 that would fill it, so the surface is near y = 194.
  above = color_on(tab, "#scene", 470.0, 186.0)
  below = color_on(tab, "#scene", 470.0, 204.0)
  expect (above.r - above.b).abs() < 12
  expect (below.g - below.b).abs() + (below.r - below.g).abs() > 40
}

test "one thing is held at a time, and the tinker says what it's for" {
  set_time_limit(2m)
  tab = open_workshop()
  tab.click("Tongs")
  expect tab.texts(css(".shelf [aria-pressed=true]")) == ["Tongs"]
  expect tab.texts(css(".advice")) == ["Tongs. Drag a pan, or the fire. Soup slops if you hurry."]
}

test "the caption tells the story of a hole" {
  set_time_limit(2m)
  tab = open_workshop()
  steps = [
    ("Solder", "Solder skitters off the wet tin."),
    ("Sugar", "The tin is too cool for sugar. Try the bellows or the blowlamp."),
    ("Egg", "The egg has set."),
    ("Sugar", "The sugar seals beautifully."),
    ("Bellows", "The sugar has caught fire."),
    ("Bellows", "The sugar has burnt through."),
  ]
  for (item, caption) in steps {
    tap_with(tab, item, 420.0, 315.0)
    expect becomes_true(20s, () => tab.texts(css(".caption")) == [caption])
  }
}

test "the caption says that a rivet slides off solder, and the notebook that the solder holds" {
  set_time_limit(2m)
  tab = open_workshop()
  for item in ["Rag", "Blowlamp", "Solder"] { tap_with(tab, item, 420.0, 318.0) }
  wait(3s)
  tap_with(tab, "Rivet", 450.0, 330.0)
  wait(400ms)
  expect tab.texts(css(".caption")) == ["The rivet slides off a stronger patch."]
  expect tab.texts(css(".hole span"))[1] == "Mid floor: solder, holding"
}

test "the page fits a phone, a tablet and a small laptop" {
  set_time_limit(2m)
  tab = open_workshop()
  for (width, height) in [(360, 740), (740, 360), (820, 1180), (1024, 700), (1366, 660)] {
    tab.resize(width, height)
    sheet = tab.bounding_box(css("#scene"))
    expect not tab.overflows_horizontally(css("html"))
    expect sheet.width >= 320.0 and sheet.height == sheet.width and sheet.height <= F64(height)
  }
}

test "on a phone the whole sheet stays in view, whichever button is reached for" {
  set_time_limit(2m)
  tab = open_workshop()
  for (width, height) in [(375, 667), (360, 740)] {
    tab.resize(width, height)
    for button in ["Solder", "Cabbage", "Hang a pan", css(".hole:nth-of-type(4)"), "Rag"] {
      tab.click(button)
      sheet = tab.bounding_box(css("#scene"))
      expect 0.0 <= sheet.y and sheet.y + sheet.height <= F64(height)
      expect not sheet.overlaps(tab.bounding_box(button))
    }
  }
}

// Swipes until the whole target is in view. Each swipe starts 40 pixels in from the screen's left,
// as near to its top or its bottom as it can without being on the sheet.
fn swipe_to(tab: BrowserTab, target: Str, height: F64) {
  for _ in 0..30 {
    (box, sheet) = (tab.bounding_box(target), tab.bounding_box(css("#scene")))
    if -1.0 < box.y and box.y + box.height < height + 1.0 { return }
    wanted = (height - box.height) / 2.0 - box.y
    (above, below) = (sheet.y - 20.0, sheet.y + sheet.height + 20.0)
    (end, past_sheet) = if wanted > 0.0 { (20.0, below) } else { (height - 20.0, above) }
    from = if sheet.x < 40.0 and above < end < below { past_sheet } else { end }
    to = (from + wanted + 15.0 * wanted.sign()).clamp(1.0, height - 1.0)
    top = tab.bounding_box(css("main")).y
    tab.finger_down(css("main"), 40.0, from - top)
    tab.finger_move(css("main"), 40.0, to - top)
    tab.finger_up()
  }

  panic("no swipe brings {target} wholly into view")
}

test "on a small touch screen, swipes reach a shelf, Pause and the sheet again, and pour nothing" {
  set_time_limit(4m)
  (width, height) = each((667, 375), (640, 360), (568, 320), (480, 320), (320, 480), (690, 600))
  tab = open_on_touch_screen(width, height)
  sheet = tab.bounding_box(css("#scene"))
  expect sheet.width == sheet.height and sheet.height <= F64(min(width, height))
  expect not tab.overflows_horizontally(css("html"))
  for button in ["Solder", "Pause"] {
    swipe_to(tab, button, F64(height))
    tab.tap(button)
  }

  swipe_to(tab, css("#scene"), F64(height))
  expect tab.texts(css(".shelf [aria-pressed=true]")) == ["Solder"] and tab.is_visible("Carry on")
  expect tab.texts(css(".ledger h2")) == ["All 1,460 drops"]
}

test "on the lowest screen, the dialogs can be opened and closed by touch, and nothing is poured" {
  set_time_limit(3m)
  tab = open_on_touch_screen(480, 320)
  for button in [
    "Keep the painting", "Close", "Daybook", "Close", "Fresh paper", "Cancel", "Hand it back",
    "Hand it over",
  ] {
    swipe_to(tab, button, 320.0)
    tab.tap(button)
  }

  expect tab.is_visible("I am watching.") and tab.texts(css(".ledger h2")) == ["All 1,460 drops"]
}

// Common screens, and both sides of each width at which the layout changes.
const sides: List<Int> = [
  320, 344, 375, 430, 480, 500, 501, 540, 600, 667, 700, 701, 740, 800, 835, 1100, 1101, 1920,
]

test "on any screen, the sheet fits, and leaves a strip to swipe however the page is scrolled" {
  set_time_limit(6m)
  tab = open_on_touch_screen(320, 480)

  // A hidden tab is laid out, but not drawn at each size, which would be slow.
  tab.hide()
  var traps = List<(Int, Int)>()
  for width in sides {
    for height in sides.filter(side => max(side, width) >= 480) {
      tab.resize(width, height)
      sheet = tab.bounding_box(css("#scene"))
      fits = sheet.height == sheet.width and 280.0 <= sheet.height <= F64(min(width, height))

      // At worst the sheet is scrolled to the middle, and so halves the height that it leaves.
      beside = max(sheet.x, F64(width) - sheet.x - sheet.width)
      strip = max(beside, (F64(height) - sheet.height) / 2.0)

      // The notebook may scroll by itself, and then has to have room to show a button.
      has_room = tab.bounding_box(css(".notebook")).height >= 44.0 + 28.0
      if not fits or strip < 44.0 or not has_room or tab.overflows_horizontally(css("html")) {
        traps.push((width, height))
      }
    }
  }

  expect traps == []
}

test "the sheet keeps its size and place on a phone either way up, and on a laptop" {
  set_time_limit(2m)
  tab = open_workshop()
  for (width, height, left, size) in [
    (390, 800, 10.0, 370.0), (844, 390, 396.0, 328.0), (1280, 800, 292.0, 696.0),
  ] {
    tab.resize(width, height)
    sheet = tab.bounding_box(css("#scene"))
    expect (sheet.x, sheet.width) == (left, size)
  }
}
