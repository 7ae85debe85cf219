import test_tabs { BrowserTab, css, wait }
import ./helpers {
  color_on, hold_with, open_on_saucepan, open_with_pans, open_workshop, scale_of, tap_with,
}

with test_tabs

test "the customer finds the one rivet that was dropped in his soup" {
  set_time_limit(2m)
  tab = open_workshop()
  tap_with(tab, "Rivet", 420.0, 315.0)
  tap_with(tab, "Punch", 420.0, 315.0)

  // This one is in the tin and not in the soup, so he shouldn't taste it.
  tap_with(tab, "Dough", 580.0, 315.0)
  tab.click("Ring for lunch")
  wait(2s)

  // Of 1,300 drops, about 410 are leek, 280 beet, 300 saffron, 200 spinach and 110 water.
  expect tab.texts(css(".speech > *")) == [
    "From the saucepan",
    "“Leek. Much beet and saffron. Some spinach, water and rivet.”",
    "I shall chew carefully.",
  ]
  expect tab.texts(css("blockquote small"))
    == ["In the spoon: 7 leek, 5 beet, 5 saffron, 3 spinach, 2 water, 1 rivet"]
}

test "he goes on to each pan that has soup in it, and the notebook keeps what he said" {
  set_time_limit(2m)
  tab = open_workshop()
  tap_with(tab, "Cheese", 420.0, 315.0)
  tap_with(tab, "Cheese", 285.0, 260.0)
  tap_with(tab, "Cheese", 615.0, 240.0)
  wait(3s)

  // The milk pan goes under the other hole in the floor, and the skillet stays empty below it,
  // provided that the drips which were already falling have had time to land.
  tab.click("Hang a pan")
  hold_with(tab, "Cabbage", 640.0, 460.0, 3s)
  tab.click("Hang a pan")
  tab.click("Ring for lunch")
  wait(8s)
  expect tab.texts(css(".speech small")) == ["From the milk pan"]
  expect tab.texts(css(".speech span")) == ["Stone cold."]
  spoon = color_on(tab, "#scene", 760.0, 351.0)
  expect spoon.b > spoon.r + 100
  wait(10s)
  expect tab.count(css(".speech")) == 0
  expect tab.texts(css("blockquote i")).map(words => Text(words.cut('.').0))
    == ["“Leek", "“Blue cabbage"]
}

test "each verdict is said of its own pan, and written under it, with an empty pan between" {
  set_time_limit(2m)
  tab = open_with_pans(2)
  tap_with(tab, "Tomato", 450.0, 660.0)
  tab.click("Ring for lunch")
  wait(8s)
  expect tab.texts(css(".speech > *"))
    == ["From the skillet", "“Tomato.”", "Cold. I shall call it gazpacho."]
  expect pans_and_verdicts(tab) == ["Saucepan", "“Leek", "Milk pan", "Skillet", "“Tomato"]
}

test "the bell ends a pause, and ringing twice doesn't send the spoon back" {
  set_time_limit(2m)
  tab = open_workshop()
  tab.click("Pause")
  for _ in 0..2 {
    expect tab.count(css(".speech")) == 0
    tab.click("Ring for lunch")
    wait(1s)
  }

  expect tab.count(css(".speech")) == 1
}

test "he finds the fourth soup's own barley, and credits no repairs" {
  set_time_limit(2m)
  tab = open_on_saucepan(4)
  tab.click("Ring for lunch")
  wait(2s)
  expect tab.texts(css(".speech > *")) == [
    "From the saucepan",
    "“Blue cabbage. Some spinach, leek, beet and barley.”",
    "There is barley at the bottom.",
  ]
}

// The milk pan has tomato in it, and the skillet has saffron.
fn lunch_with_two_soups() -> BrowserTab {
  tab = open_with_pans(2)
  tap_with(tab, "Tomato", 450.0, 540.0)
  tap_with(tab, "Saffron", 450.0, 680.0)
  tab.click("Ring for lunch")
  tab
}

fn pans_and_verdicts(tab: BrowserTab) -> List<Text> {
  tab.texts(css(".pan h3, blockquote i")).map(text => Text(text.cut('.').0.cut(':').0))
}

test "a verdict goes with its pan and doesn't come back, and the others stay with theirs" {
  set_time_limit(2m)
  tab = lunch_with_two_soups()
  wait(14s)
  expect pans_and_verdicts(tab)
    == ["Saucepan", "“Leek", "Milk pan", "“Tomato", "Skillet", "“Saffron"]
  tab.click("Take down the milk pan")
  wait(400ms)
  expect tab.texts(css(".speech small")) == ["From the skillet"]
  expect pans_and_verdicts(tab) == ["Saucepan", "“Leek", "Skillet", "“Saffron"]
  tab.click("Hang a pan")
  wait(400ms)
  expect pans_and_verdicts(tab) == ["Saucepan", "“Leek", "Milk pan", "Skillet", "“Saffron"]
}

test "he goes on when the pan that he's at is taken down, and stops when there's no other" {
  set_time_limit(3m)

  // His spoon is on its way to the milk pan, on its way back, or at his mouth.
  time = each(6s, 7s, 8s)
  tab = lunch_with_two_soups()
  wait(time)
  for button in ["Pause", "Take down the milk pan", "Hang a pan"] { tab.click(button) }
  wait(400ms)
  expect tab.count(css(".speech")) == 0
  tab.click("Carry on")
  wait(2s)
  expect tab.texts(css(".speech small")) == ["From the skillet"]
  expect pans_and_verdicts(tab) == ["Saucepan", "“Leek", "Milk pan", "Skillet", "“Saffron"]
  tab.click("Take down the skillet")
  wait(2s)
  expect tab.count(css(".speech")) == 0
  expect pans_and_verdicts(tab) == ["Saucepan", "“Leek", "Milk pan"]
}

test "a finger that has a pan in the tongs carries nothing once that's taken down" {
  set_time_limit(2m)
  tab = open_with_pans(2)
  scale = scale_of(tab)
  tab.click("Tongs")
  tab.finger_down(css("#scene"), 450.0 * scale, 540.0 * scale)
  tab.press_in("Take down the milk pan", "enter")
  tab.finger_move(css("#scene"), 200.0 * scale, 780.0 * scale)
  tab.finger_up()
  wait(400ms)
  expect color_on(tab, "#scene", 400.0, 680.0).a == 255
  expect color_on(tab, "#scene", 240.0, 780.0).a == 0
}
