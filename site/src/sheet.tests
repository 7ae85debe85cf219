import test_tabs { wait }
import ./helpers { color_on, open_workshop, point_at, tap_with }

test "a minute has the same number of ticks on any screen" {
  rate = each(4, 30, 60, 75, 144)
  var clock = Metronome { period: 1000.0 / 60.0 }, ticks = 0
  for _ in 0..60 * rate { ticks += clock.beats(1000.0 / F64(rate)) }
  expect ticks == 3600
}

test "the flame is drawn as high as it's burning" with test_tabs {
  set_time_limit(2m)
  tab = open_workshop()
  expect color_on(tab, "#scene", 455.0, 330.0).a == 0
  for _ in 0..3 { tap_with(tab, "Bellows", 200.0, 700.0) }
  wait(200ms)
  flame = color_on(tab, "#scene", 455.0, 330.0)
  expect flame.a > 100 and flame.r > flame.b + 100
}

test "a rivet lies on the paper until the paper is changed" with test_tabs {
  set_time_limit(2m)
  tab = open_workshop()
  tap_with(tab, "Rivet", 750.0, 100.0)
  wait(400ms)
  expect color_on(tab, "#grain", 750.0, 100.0).a > 200
  for button in ["Fresh paper", "Change the paper"] { tab.click(button) }
  wait(400ms)
  expect color_on(tab, "#grain", 750.0, 100.0).a < 30
}

test "the customer's face shows, though a pan or the fire is dragged over it" with test_tabs {
  set_time_limit(2m)
  (from, to) = each(((450.0, 250.0), (750.0, 350.0)), ((450.0, 425.0), (790.0, 380.0)))
  tab = open_workshop()
  cheek = color_on(tab, "#scene", 818.0, 340.0)
  expect cheek.a == 255 and color_on(tab, "#scene", 730.0, 368.0).a == 0
  for button in ["Pause", "Tongs"] { tab.click(button) }
  point_at(tab, from.0, from.1)
  tab.pointer_down()
  point_at(tab, to.0, to.1)
  tab.pointer_up()
  tab.hover("Carry on")
  wait(400ms)
  expect color_on(tab, "#scene", 730.0, 368.0).a > 0
  expect color_on(tab, "#scene", 818.0, 340.0) == cheek
}

test "the workshop survives someone who presses everything" with test_tabs {
  set_time_limit(3m)
  open_workshop().run_random_steps(30)
}
