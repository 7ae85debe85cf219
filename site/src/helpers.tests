import test_tabs { BrowserTab, TestColor, TestFile, becomes_true, css, open_blank_tab, wait }

// Few frames make for quick tests, and the kitchen keeps the same time at any rate.
fn visit_workshop(tab: BrowserTab) {
  tab.set_frame_rate(5)
  tab.visit("/")
  wait(600ms)
}

pub fn open_workshop(browser: Str = "tab") -> BrowserTab {
  tab = open_blank_tab(browser: browser)
  visit_workshop(tab)
  tab
}

pub fn open_on_touch_screen(width: Int, height: Int) -> BrowserTab {
  tab = open_blank_tab()
  tab.add_touch_screen()
  tab.resize(width, height)
  visit_workshop(tab)
  tab
}

// The saucepans count from 1.
pub fn open_on_saucepan(number: Int) -> BrowserTab {
  tab = open_workshop()
  for _ in 1..number {
    for button in ["Next saucepan", "Bring it in"] { tab.click(button) }
  }

  tab
}

// How many of the screen's pixels there are to one unit of the sheet.
pub fn scale_of(tab: BrowserTab) -> F64 { tab.bounding_box(css("#scene")).width / 900.0 }

pub fn color_on(tab: BrowserTab, canvas: Str, x: F64, y: F64) -> TestColor {
  scale = scale_of(tab)
  tab.color_at(css(canvas), x * scale, y * scale)
}

pub const bare_paper = TestColor { r: 251, g: 246, b: 234, a: 255 }

pub fn point_at(tab: BrowserTab, x: F64, y: F64) {
  scale = scale_of(tab)
  tab.point_at(css("#scene"), x * scale, y * scale)
}

pub fn tap_with(tab: BrowserTab, item: Str, x: F64, y: F64) {
  tab.click(item)
  point_at(tab, x, y)
  tab.pointer_down()
  tab.pointer_up()
}

pub fn hold_with(tab: BrowserTab, item: Str, x: F64, y: F64, time: Duration) {
  tab.click(item)
  point_at(tab, x, y)
  tab.pointer_down()
  wait(time)
  tab.pointer_up()
}

// Presses a hole's entry in the notebook, counting from 1.
pub fn use_on_hole(tab: BrowserTab, item: Str, hole: Int) {
  tab.click(item)
  tab.click(css(".hole:nth-of-type({hole})"))
}

pub fn solder_every_hole(tab: BrowserTab) {
  for hole in 1..=tab.count(css(".hole")) {
    for item in ["Rag", "Blowlamp", "Solder"] { use_on_hole(tab, item, hole) }
  }
}

// With no leak to go under, the pans hang just where they would below a sound saucepan.
pub fn open_with_pans(count: Int) -> BrowserTab {
  tab = open_workshop()
  solder_every_hole(tab)
  wait(3s)
  for _ in 0..count { tab.click("Hang a pan") }
  tab
}

pub fn hand_back(tab: BrowserTab) {
  for button in ["Hand it back", "Hand it over"] { tab.click(button) }
}

// Returns all that the receipt says. The browser makes its picture in real time, for which the
// page's clock doesn't wait, so this allows far longer than he watches.
pub fn wait_for_receipt(tab: BrowserTab) -> Text {
  expect becomes_true(5m, () => tab.count(css(".slip")) == 1)
  tab.texts(css(".slip .paper"))[0]
}

// A PNG gives its width at this offset.
pub fn width_of(png: TestFile) -> u32? { png.body.be32(16) }

// Hands the saucepan back and closes its receipt, and returns what that said.
pub fn finish_job(tab: BrowserTab) -> Text {
  hand_back(tab)
  receipt = wait_for_receipt(tab)
  tab.click("Close")
  receipt
}

pub fn reload(tab: BrowserTab) {
  tab.reload()
  wait(600ms)
}

// Counts from 1, and goes by how much soup each saucepan comes with.
pub fn saucepan_on_the_fire(tab: BrowserTab) -> Int? {
  ["1,460", "1,480", "1,504", "1,570"]
    .find_where(drops => tab.texts(css(".ledger h2")) == ["All {drops} drops"])
    .map(index => index + 1)
}
