import test_tabs { css, open_tab, role, wait }
import ./helpers { clock, open_game, start }

with test_tabs

test "R at Closing time keeps the day's page, and a key that's still down starts nothing" {
  set_time_limit(2m)
  tab = open_game()
  start(tab)
  wait(44s)
  while not tab.is_visible("Closing time") { wait(125ms) }
  tab.press("r")
  for _ in 0..20 {
    tab.key_repeat("space")
    wait(250ms)
  }

  expect clock(tab) == "0:45" and tab.is_visible("Your first press starts the day")
  expect tab.count(css(".valve.is-hot")) == 0 and tab.count(role(:dialog)) == 0
  tab.click("Guest book")
  expect tab.texts(css(".signed")) == ["Mr. Yuzu, happy 22% of the time"]
  expect tab.has_text(css(".ledger"), "Measures in: 130 hot and 0 cold.")
  expect tab.texts(css("dialog footer button")) == ["Watch this day"]
  expect not tab.is_visible("Previous page")
}

test "chalk that another tab turns on counts as seen, even in a pause" {
  set_time_limit(2m)
  first = open_game()
  first.press("c")
  second = open_tab("/")
  second.set_frame_rate(8)
  first.press("space")
  wait(2s)
  first.press("p")
  has_shown = each(true, false)
  if has_shown { second.press("c") }
  wait(1s)
  if has_shown { second.press("c") }
  first.press("p")
  wait(46s)
  expect first.texts(css("dialog h2")) == [if has_shown { "Monday" } else { "Monday by eye" }]
}
