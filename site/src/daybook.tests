import test_tabs { css, role, wait }
import ./helpers {
  finish_job, hand_back, open_on_saucepan, open_workshop, reload, saucepan_on_the_fire,
  wait_for_receipt, width_of,
}

with test_tabs

test "a receipt is entered as it appears, and its painting then counts as kept" {
  set_time_limit(3m)
  tab = open_workshop()
  hand_back(tab)
  _ = wait_for_receipt(tab)
  expect tab.texts(css(".saving")) == ["Entered in the daybook."]
  reload(tab)
  expect not tab.browser_messages().has("Leave site?")
  expect saucepan_on_the_fire(tab) == 2
}

test "an abandoned job enters nothing, and nor does one that's reloaded while he watches" {
  set_time_limit(3m)
  tab = open_on_saucepan(2)
  expect saucepan_on_the_fire(tab) == 2
  hand_back(tab)
  wait(9s)
  reload(tab)
  expect saucepan_on_the_fire(tab) == 1
}

test "with the storage full, the receipt says so, and asks before its painting is lost" {
  set_time_limit(4m)
  way_out = each("Lose it", "Download the painting", "reload")
  tab = open_workshop()
  tab.set_storage_full(true)
  hand_back(tab)
  _ = wait_for_receipt(tab)
  expect tab.texts(role(:alert))
    == ["This receipt wasn't saved in the daybook. The browser's storage may be full."]
  for _ in 0..3 {
    tab.press("escape")
    expect tab.is_visible("Lose this painting?")
    tab.press("escape")
    expect tab.is_visible("Download the painting") and not tab.is_visible("Lose this painting?")
  }

  match way_out {
    "Lose it" => for button in ["Close", way_out] { tab.click(button) }
    "reload" => reload(tab)
    else => for button in [way_out, "Close"] { tab.click(button) }
  }

  wait(400ms)
  expect tab.count(css("dialog")) == 0
  expect tab.browser_messages().has("Leave site?") == (way_out == "reload")
  expect saucepan_on_the_fire(tab) == if way_out == "reload" { 1 } else { 2 }
  expect tab.downloads().count(file => width_of(file) == 2000)
    == if way_out == "Download the painting" { 1 } else { 0 }
}

test "the page opens after the newest entry that can be read" {
  set_time_limit(3m)
  tab = open_on_saucepan(2)
  _ = finish_job(tab)
  for index, damage in ["", "soup", "0000000002\{}", "9999999999", "-000000001"] {
    tab.store_file("daybook/000000000{index + 2}-damaged", damage.bytes)
  }

  reload(tab)
  expect saucepan_on_the_fire(tab) == 3
}
