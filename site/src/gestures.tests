import random
import test_tabs { BrowserTab, css, wait }
import ./helpers {
  bare_paper, color_on, hold_with, open_workshop, point_at, scale_of, solder_every_hole, tap_with,
}
import ./rules/room { stain_margin }

with test_tabs

fn is_blue_at(tab: BrowserTab, x: F64, y: F64) -> Bool {
  color = color_on(tab, "#wash", x, y)
  color.b > color.r + 40
}

test "a tap paints just where it's made, in the color that's held" {
  set_time_limit(2m)
  tab = open_workshop()
  tap_with(tab, "Cabbage", 780.0, 100.0)
  tap_with(tab, "Tomato", 80.0, 200.0)
  wait(400ms)
  expect is_blue_at(tab, 780.0, 100.0)
  expect color_on(tab, "#wash", 80.0, 200.0).r > color_on(tab, "#wash", 80.0, 200.0).b + 100
}

test "the keys move the hand and dab" {
  set_time_limit(2m)
  tab = open_workshop()
  tab.click("Cabbage")
  point_at(tab, 700.0, 160.0)
  tab.focus(css("#scene"))
  for key in ["right", "right", "right", "up", "up", "space"] { tab.press(key) }
  wait(400ms)
  expect is_blue_at(tab, 760.0, 120.0)
  expect color_on(tab, "#wash", 700.0, 160.0) == bare_paper
}

test "a second finger neither takes over a pour nor ends it, and an interruption does end it" {
  set_time_limit(2m)
  tab = open_workshop()
  scale = scale_of(tab)
  tab.click("Cabbage")
  tab.finger_down(css("#scene"), 700.0 * scale, 60.0 * scale)
  tab.finger_down(css("#scene"), 80.0 * scale, 180.0 * scale, finger: 2)
  tab.finger_up(finger: 2)
  tab.finger_move(css("#scene"), 820.0 * scale, 60.0 * scale)
  wait(800ms)
  expect is_blue_at(tab, 820.0, 90.0)
  expect color_on(tab, "#wash", 80.0, 180.0) == bare_paper
  tab.cancel_touch()
  point_at(tab, 80.0, 150.0)
  wait(800ms)
  expect color_on(tab, "#wash", 80.0, 180.0) == bare_paper
}

test "cheese on a hole descends as a hammock" {
  set_time_limit(2m)
  tab = open_workshop()
  tap_with(tab, "Cheese", 580.0, 315.0)
  wait(2s)
  expect color_on(tab, "#scene", 580.0, 355.0).a == 0
  wait(12s)
  expect color_on(tab, "#scene", 580.0, 355.0).a > 100
}

test "the tongs drag the fire" {
  set_time_limit(2m)
  tab = open_workshop()
  tab.click("Tongs")
  point_at(tab, 450.0, 425.0)
  tab.pointer_down()
  point_at(tab, 760.0, 185.0)
  tab.pointer_up()
  wait(400ms)
  expect color_on(tab, "#scene", 720.0, 179.0).a == 255
  expect color_on(tab, "#scene", 480.0, 440.0).a == 0
}

test "a pour that's held with Space ends when the focus leaves" {
  set_time_limit(2m)
  tab = open_workshop()
  tab.focus(css("#scene"))
  tab.key_down("space")
  wait(1s)
  tab.focus("Pause")
  poured = tab.texts(css(".ledger h2"))
  expect poured != ["All 1,460 drops"]
  wait(1s)
  expect tab.texts(css(".ledger h2")) == poured
}

test "cheese that drops from a pan at the foot of the sheet leaves its mark" {
  set_time_limit(3m)
  tab = open_workshop()
  tap_with(tab, "Cheese", 580.0, 315.0)
  wait(12s)
  tab.click("Tongs")
  point_at(tab, 450.0, 290.0)
  tab.pointer_down()
  point_at(tab, 450.0, 870.0)
  tab.pointer_up()
  wait(3s)
  for button in ["Fresh paper", "Change the paper"] { tab.click(button) }

  // The rag keeps the soup from following the cheese, which takes nine seconds to burn through.
  hold_with(tab, "Blowlamp", 580.0, 875.0, 7s)
  tap_with(tab, "Rag", 580.0, 875.0)
  expect color_on(tab, "#wash", 580.0, 880.0) == bare_paper
  hold_with(tab, "Blowlamp", 580.0, 875.0, 3s)
  expect tab.texts(css(".caption")) == ["The cheese has burnt through."]
  expect color_on(tab, "#wash", 580.0, 880.0) != bare_paper
}

test "the paper takes paint as far out as a stain can be" {
  set_time_limit(2m)
  tab = open_workshop()
  for corner in [stain_margin, 900.0 - stain_margin] {
    tap_with(tab, "Pitch", corner, corner)
    wait(400ms)
    expect color_on(tab, "#wash", corner, corner).r < 100
  }
}

fn drops_on_paper(tab: BrowserTab) -> Text { tab.texts(css(".ledger dd"))[1] }

test "a pan that's eased along during a pause doesn't slop" {
  set_time_limit(2m)
  tab = open_workshop()
  solder_every_hole(tab)
  wait(4s)
  for button in ["Pause", "Tongs"] { tab.click(button) }
  before = drops_on_paper(tab)
  expect color_on(tab, "#scene", 780.0, 230.0).a == 0
  point_at(tab, 450.0, 250.0)
  tab.pointer_down()
  for step in 1..=100 { point_at(tab, 450.0 + 2.0 * F64(step), 250.0) }
  tab.pointer_up()
  tab.click("Carry on")
  wait(10s)
  expect color_on(tab, "#scene", 780.0, 230.0).a > 100
  expect drops_on_paper(tab) == before
}

// A pan that's full to the brim spills at the least rocking.
test "no move during a pause, by pointer or by keys, spills a brimming pan, but one after it does" {
  set_time_limit(3m)
  tab = open_workshop()
  solder_every_hole(tab)
  hold_with(tab, "Water", 450.0, 200.0, 9s)
  wait(3s)
  before = drops_on_paper(tab)
  tab.click("Tongs")
  var rng = random.new(1)
  for round in 0..8 {
    tab.click("Pause")

    // The pan never gets far enough for this point to be outside it.
    point_at(tab, 450.0, 230.0)
    tab.pointer_down()
    for _ in 0..=rng.below(4) {
      if round % 2 == 0 {
        tab.press(["left", "right", "up", "down"][rng.below(4)])
      } else {
        point_at(tab, 410.0 + 80.0 * rng.float(), 220.0 + 20.0 * rng.float())
      }
    }

    tab.pointer_up()
    tab.click("Carry on")
    wait(2s)
    expect drops_on_paper(tab) == before
  }

  point_at(tab, 450.0, 230.0)
  tab.pointer_down()
  tab.press("left")
  wait(2s)
  expect drops_on_paper(tab) != before
}
