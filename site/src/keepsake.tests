import test_tabs { BrowserTab, TestColor, becomes_true, css, wait }
import ./helpers { open_workshop, tap_with, width_of }

with test_tabs

// The color of the print at a point of the sheet.
fn printed_at(tab: BrowserTab, x: F64, y: F64) -> TestColor {
  scale = tab.bounding_box(css("#print")).width / 1000.0
  tab.color_at(css("#print"), (x + 50.0) * scale, (y + 50.0) * scale)
}

test "the painting that's kept is of this sheet, and is named for what's on it" {
  set_time_limit(2m)
  tab = open_workshop()
  for button in ["Pause", "Fresh paper", "Change the paper"] { tab.click(button) }
  tap_with(tab, "Cabbage", 750.0, 100.0)
  wait(1s)
  tab.click("Keep the painting")
  wait(1s)
  expect tab.name_of(css("#print")) == "Study in blue cabbage. Soup on paper, 4 drops."
  expect printed_at(tab, 750.0, 100.0).b > printed_at(tab, 750.0, 100.0).r + 40
  expect printed_at(tab, 450.0, 260.0).b > 200
  tab.click("With the tinker in")
  wait(400ms)
  expect printed_at(tab, 450.0, 260.0).b < 200
  tab.click("Download")
  wait(1s)
  expect tab.downloads().map(file => file.name) == ["Study in blue cabbage.png"]
  expect width_of(tab.downloads()[0]) == 2000
}

test "a blank sheet can be kept, and its name says that nothing escaped" {
  set_time_limit(2m)
  tab = open_workshop()
  for button in ["Pause", "Fresh paper", "Change the paper", "Keep the painting"] {
    tab.click(button)
  }

  expect tab.name_of(css("#print")) == "Nothing escaped. Soup on paper, 0 drops."
  tab.click("Download")
  expect becomes_true(1m, () => tab.downloads().size == 1)
  expect tab.downloads()[0].name == "Nothing escaped.png"
}

test "the soup waits while the painting is looked at" {
  set_time_limit(2m)
  tab = open_workshop()
  tab.click("Keep the painting")
  before = tab.name_of(css("#print"))
  wait(2s)
  expect tab.name_of(css("#print")) == before
  tab.press("escape")
  wait(2s)
  tab.click("Keep the painting")
  expect tab.name_of(css("#print")) != before
}

test "a painting that's downloaded at once has the stain that has only just fallen" {
  set_time_limit(2m)
  tab = open_workshop()
  for button in ["Pause", "Fresh paper", "Change the paper"] { tab.click(button) }
  wait(1s)
  tap_with(tab, "Cabbage", 750.0, 100.0)
  for button in ["Keep the painting", "Download"] { tab.click(button) }
  for count in 1..=2 {
    expect becomes_true(1m, () => tab.downloads().size == count)
    wait(1s)
    tab.click("Download")
  }

  files = tab.downloads()
  expect files[0].name == "Study in blue cabbage.png" and files[0] == files[1]
}
