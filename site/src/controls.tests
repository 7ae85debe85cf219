import test_tabs { css, wait }
import ./helpers { bare_paper, color_on, open_workshop, tap_with }

with test_tabs

test "fresh paper asks first, and leaves the ledger alone" {
  set_time_limit(2m)
  tab = open_workshop()
  tab.click("Pause")
  tap_with(tab, "Beet", 750.0, 100.0)
  ledger = tab.texts(css(".ledger"))
  for (answer, is_blank) in [("Cancel", false), ("Change the paper", true)] {
    tab.click("Fresh paper")
    tab.click(answer)
    wait(1s)
    expect (color_on(tab, "#wash", 750.0, 100.0) == bare_paper) == is_blank
  }

  expect tab.texts(css(".ledger")) == ledger
}

test "the next saucepan can arrive while he's tasting from a pan that then goes" {
  set_time_limit(2m)
  tab = open_workshop()
  for button in ["Hang a pan", "Ring for lunch"] { tab.click(button) }
  wait(8s)
  expect tab.texts(css(".speech small")) == ["From the milk pan"]
  for button in ["Next saucepan", "Bring it in"] { tab.click(button) }
  wait(2s)
  expect tab.texts(css(".pan h3")) == ["Saucepan: 5 leaks"]
  expect tab.texts(css(".ledger h2")) == ["All 1,480 drops"]
  expect tab.count(css(".speech, blockquote")) == 0
}
