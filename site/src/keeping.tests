import test_tabs { wait }
import ./helpers { open_workshop, tap_with }

with test_tabs

test "the browser asks before a reload loses a painting that hasn't been kept" {
  set_time_limit(3m)
  (steps, should_ask) = each(
    ("dab", true),
    ("dab, Keep the painting, Close", true),
    ("dab, Keep the painting, Download, Close", false),
    ("Keep the painting, Download, Close, dab", true),
    ("dab, Fresh paper, Change the paper", false),
    ("Keep the painting, Download, Close, Fresh paper, Change the paper, dab", true),
  )
  tab = open_workshop()
  tab.click("Pause")
  for step in steps.split_text(", ") {
    if step == "dab" { tap_with(tab, "Beet", 750.0, 100.0) } else { tab.click(step) }
    wait(400ms)
  }

  tab.reload()
  expect tab.browser_messages().has("Leave site?") == should_ask
}
