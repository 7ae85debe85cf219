import test_tabs { BrowserTab, css, role, wait }
import ./helpers {
  color_on, hand_back, open_on_saucepan, open_workshop, point_at, reload, solder_every_hole,
  tap_with, use_on_hole, wait_for_receipt, width_of,
}

with test_tabs

const tipping = "Tip the caught soup back in"

fn rows(tab: BrowserTab, list: Str) -> List<Text> {
  (names, values) = (tab.texts(css("{list} dt")), tab.texts(css("{list} dd")))
  List.filled_by(names.size, index => "{names[index]}: {values[index]}")
}

test "it asks first, and the kitchen waits meanwhile" {
  set_time_limit(2m)
  tab = open_workshop()
  tab.click("Hang a pan")
  tab.click("Hand it back")
  expect not tab.is_visible(tipping)
  ledger = tab.texts(css(".ledger"))
  wait(2s)
  expect tab.texts(css(".ledger")) == ledger
  tab.press("escape")
  wait(3s)
  expect tab.texts(css(".ledger")) != ledger and tab.count(role(:timer)) == 0
  tab.click("Hand it back")
  expect tab.is_visible(tipping) and tab.is_checked(tipping)
}

test "the caught soup is tipped back, unless that's unticked" {
  set_time_limit(3m)
  should_tip = each(true, false)
  tab = open_workshop()
  tab.click("Hang a pan")
  tap_with(tab, "Rivet", 420.0, 530.0)
  wait(2s)
  tab.click("Hand it back")
  if not should_tip { tab.click(tipping) }
  tab.click("Hand it over")
  expect (tab.texts(css(".pan p"))[1] == "Empty") == should_tip
  expect wait_for_receipt(tab).contains("rivet") == should_tip
}

test "he ends a lunch and a pause, counts down ten seconds, and pays for a mended saucepan" {
  set_time_limit(3m)
  tab = open_workshop()
  solder_every_hole(tab)
  tab.click("Ring for lunch")
  wait(2s)
  tab.click("Pause")
  expect tab.is_visible("From the saucepan")
  hand_back(tab)
  expect not tab.is_visible("From the saucepan")
  expect tab.texts(css(".countdown strong")) == ["10 seconds"]
  wait(9600ms)
  expect tab.texts(css(".countdown strong")) == ["1 second"]
  _ = wait_for_receipt(tab)
  expect tab.texts(css(".job")) == ["Saucepan No. 1, of leek and beet"]
  expect rows(tab, ".holes")
    == ["Left wall", "Mid floor", "Right floor", "Right wall"].map(place => "{place}: solder, held")

  // The notebook counts the same soup. Between 146 and 218 drops of it are missing.
  drops = tab.texts(css(".pan p"))[0].split_text(", ").list()[1].cut(' ').0
  expect rows(tab, ".returned") == ["Soup returned: {drops} of 1,460 drops"]
  expect "1,241" < drops <= "1,314"
  expect tab.texts(css(".slip blockquote > *"))
    == ["“Leek. Much beet and saffron. Some spinach and water.”", "It is, on the whole, soup."]
  expect rows(tab, ".bill")
    == ["To mending 4 holes: 24d", "Less 2 twentieths of the soup: −2d", "Tip: 3d", "Total: 25d"]
  expect tab.texts(css(".stamp")) == ["Paid, with thanks"]

  ledger = tab.texts(css(".ledger"))
  wait(3s)
  expect tab.texts(css(".ledger")) == ledger
  tab.click("Close")
  expect tab.texts(css(".pan h3")) == ["Saucepan: 5 leaks"] and tab.is_enabled("Hand it back")
}

test "README.md's example ends in the receipt that it shows" {
  set_time_limit(3m)
  tab = open_workshop()
  wait(each(0s, 3s))
  tab.click("Pause")
  expect tab.texts(css(".pan h3")) == ["Saucepan: 4 leaks"]
  for item in ["Rag", "Blowlamp", "Solder"] {
    for hole in 1..=4 { use_on_hole(tab, item, hole) }
  }

  expect tab.texts(css(".pan h3")) == ["Saucepan: mended, with the soup in"]
  hand_back(tab)
  _ = wait_for_receipt(tab)
  expect tab.texts(css(".stamp")) == ["Paid, with thanks"]
  expect rows(tab, ".bill")
    == ["To mending 4 holes: 24d", "Less 2 twentieths of the soup: −2d", "Tip: 3d", "Total: 25d"]
}

test "the fifth saucepan is the first again, with its own number, and earns nothing untouched" {
  set_time_limit(3m)
  tab = open_on_saucepan(5)
  expect tab.texts(css(".ledger h2, .pan h3")) == ["All 1,460 drops", "Saucepan: 4 leaks"]
  hand_back(tab)
  _ = wait_for_receipt(tab)
  expect tab.texts(css(".job, .stamp")) == ["Saucepan No. 5, of leek and beet", "Nothing to pay"]
  tab.click("Close")
  reload(tab)
  expect tab.texts(css(".ledger h2")) == ["All 1,480 drops"]
}

test "the receipt marks a hole of the tinker's own, and says why an appalled man pays nothing" {
  set_time_limit(2m)
  tab = open_workshop()

  // The pitch has to sink while there's no leak for it to lodge in.
  solder_every_hole(tab)
  tap_with(tab, "Pitch", 500.0, 280.0)
  wait(1s)
  tap_with(tab, "Punch", 320.0, 310.0)
  hand_back(tab)
  _ = wait_for_receipt(tab)
  expect rows(tab, ".holes")[1] == "Left floor (my own): no patch, didn't hold"
  expect tab.texts(css(".remark")) == ["He is appalled by the soup, and pays nothing."]
  expect rows(tab, ".bill").last() == "Total: 0d"
}

// A press goes to whatever is there, as a person's would, even if it's disabled.
fn press_on(tab: BrowserTab, target: Str) {
  (box, whole) = (tab.bounding_box(target), tab.bounding_box(css("main")))
  tab.point_at(css("main"), box.x - whole.x + 10.0, box.y - whole.y + 10.0)
  tab.pointer_down()
  tab.pointer_up()
}

fn meddle(tab: BrowserTab) {
  press_on(tab, css(".hole:nth-of-type(2)"))
  for button in ["Punch", "Ring for lunch", "Hang a pan", "Hand it back", "Keep the painting"] {
    press_on(tab, button)
  }

  for button in ["Daybook", "Fresh paper", "Next saucepan"] { press_on(tab, button) }
  press_on(tab, "Take down the milk pan")
  expect tab.texts(css("button:enabled")) == ["Pause"]
  expect tab.count(css("dialog")) == 0
  point_at(tab, 420.0, 315.0)
  tab.pointer_down()
  wait(600ms)
  tab.pointer_up()
  tab.press_in(css("#scene"), "space")
  tab.click("Pause")
  countdown = tab.texts(role(:timer))
  tab.press_in(css("#scene"), "space")
  wait(1m)
  expect tab.texts(role(:timer)) == countdown
  tab.click("Carry on")
}

test "while he watches, nothing that the tinker tries makes any difference" {
  set_time_limit(6m)

  // Each has a browser of its own, so that they don't share a daybook.
  var tabs = List<BrowserTab>()
  for browser in ["patient", "meddling"] {
    tab = open_workshop(browser: browser)
    for button in ["Hang a pan", "Pitch"] { tab.click(button) }
    hand_back(tab)
    tabs.push(tab)
  }

  meddle(tabs[1])
  endings = tabs.map(tab => [wait_for_receipt(tab)] + tab.texts(css(".notebook, .advice")))
  expect endings[0] == endings[1]
}

test "a finger that's still pouring when it's handed back pours no more" {
  set_time_limit(2m)
  tab = open_workshop()
  tab.finger_down(css("#scene"), 300.0, 100.0)
  wait(1s)
  for button in ["Hand it back", "Hand it over"] { tab.press_in(button, "enter") }
  poured = tab.texts(css(".ledger h2"))
  expect poured != ["All 1,460 drops"]
  wait(1s)
  tab.finger_up()
  expect tab.texts(css(".ledger h2")) == poured
}

test "the receipt has the painting as it stood, and closing it brings fresh paper" {
  set_time_limit(4m)
  tab = open_workshop()
  solder_every_hole(tab)
  wait(3s)

  // A rivet doesn't run as paint does, so the sheet will look the same in ten seconds.
  for button in ["Fresh paper", "Change the paper"] { tab.click(button) }
  tap_with(tab, "Rivet", 750.0, 100.0)
  wait(400ms)
  for button in ["Keep the painting", "Download", "Close"] { tab.click(button) }
  hand_back(tab)
  _ = wait_for_receipt(tab)
  expect tab.name_of(css(".slip img")) == "Study in rivet"
  expect color_on(tab, "#grain", 750.0, 100.0).a > 200
  tab.click("Download the painting")
  tab.press("escape")
  wait(1s)
  files = tab.downloads()
  expect files.map(file => file.name) == ["Study in rivet.png", "Study in rivet.png"]
  expect width_of(files[1]) == 2000 and files[0].body == files[1].body
  expect color_on(tab, "#grain", 750.0, 100.0).a < 30
}
