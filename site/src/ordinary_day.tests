import test_tabs { css, open_tab, role, wait }
import ./helpers {
  clock, hot_measures, is_held, look_away, open_game, play_cold, sheets_saved, start, start_cold,
}

with test_tabs

test "the day waits for the first press" {
  tab = open_game()
  wait(3s)
  expect clock(tab) == "0:45"
  expect tab.count(css(".water .measure.cold")) == 40
  start(tab)
  wait(3s)
  expect clock(tab) == "0:42"
}

test "only the player's press starts a day" {
  tab = open_game()
  tab.press("p")
  tab.press("p")
  tab.right_click("Hot water")
  look_away(tab)
  wait(3s)
  expect clock(tab) == "0:45" and tab.is_visible("Your first press starts the day")
}

test "starting again refills the pipe and the tub, and waits for a press" {
  tab = open_game()
  start(tab)
  wait(12s)
  expect tab.texts(css(".dial")) == ["49°"]
  tab.click("Start again")
  wait(2s)
  expect clock(tab) == "0:45" and tab.texts(css(".dial")) == ["41°"]
  expect hot_measures(tab) == 0 and not is_held(tab)
}

test "the book is blank until a day has been finished" {
  tab = open_game()
  start(tab)
  wait(20s)
  tab.click("Start again")
  tab.click("Guest book")
  expect tab.has_text(role(:dialog), "Nobody has signed it yet.")
}

test "a day that's left in its last second isn't recorded" {
  tab = open_game()
  play_cold(tab, until: :last_second)
  if each(true, false) { tab.click("Tuesday, 0 of 3 ducks") } else { tab.reload() }
  wait(3s)
  tab.click("Guest book")
  expect tab.has_text(role(:dialog), "Nobody has signed it yet.")
}

test "a day is in the book as soon as its clock has run out" {
  tab = open_game()
  start_cold(tab)
  wait(44750ms)
  expect clock(tab) == "0:00"
  tab.click("Tuesday, 0 of 3 ducks")
  tab.click("Guest book")
  expect tab.texts(css(".signed")) == ["Mr. Yuzu, happy 18% of the time"]
}

test "at every frame near closing time, the day has been saved once if it's over, or else not" {
  tab = open_game()
  play_cold(tab, until: :last_second)
  wait(375ms)

  // The keys pause the day and carry on, with or without a look at the book.
  keys = each("", "p p", "g escape p")
  for _ in 0..16 {
    for key in keys.words() { tab.press(key) }
    wait(125ms)
    expect sheets_saved(tab) == Int(clock(tab) == "0:00")
  }

  expect sheets_saved(tab) == 1
}

test "a finished day gets one page, whichever key is pressed as it ends" {
  keys = each("p", "p p", "p g escape", "p ? escape", "g escape", "? escape", "enter", "r")
  tab = open_game()
  play_cold(tab, until: :last_second)

  // That's the frame before 0:00, the last beat, closing time, and the frame before the book.
  wait(each(875ms, 1s, 1250ms, 2375ms))
  is_abandoned = keys == "r" and clock(tab) == "0:01"
  for key in keys.words() { tab.press(key) }
  if tab.is_visible("Carry on") { tab.click("Hot water") }
  wait(5s)
  expect sheets_saved(tab) == Int(not is_abandoned)
}

test "R at Closing time keeps the day's page, and a key that's still down starts nothing" {
  set_time_limit(2m)
  tab = open_game()
  start(tab)
  wait(44s)
  while not tab.is_visible("Closing time") { wait(125ms) }
  tab.press("r")
  for _ in 0..20 {
    tab.key_repeat("space")
    wait(250ms)
  }

  expect clock(tab) == "0:45" and tab.is_visible("Your first press starts the day")
  expect tab.count(css(".valve.is-hot")) == 0 and tab.count(role(:dialog)) == 0
  tab.click("Guest book")
  expect tab.texts(css(".signed")) == ["Mr. Yuzu, happy 22% of the time"]
  expect tab.has_text(css(".ledger"), "Measures in: 130 hot and 0 cold.")
  expect tab.texts(css("dialog footer button")) == ["Watch this day"]
  expect not tab.is_visible("Previous page")
}

test "a day counts as played by eye only if the chalk never showed, even during a pause" {
  tab = open_game()
  tab.click("Chalk marks")
  play_cold(tab)
  expect tab.texts(css("dialog h2")) == ["Monday by eye"]
  tab.click("Play Monday again")
  start_cold(tab)
  for key in ["p", "c", "c"] { tab.press(key) }
  play_cold(tab)
  expect tab.texts(css("dialog h2")) == ["Monday"]
  tab.click("Play Monday again")
  play_cold(tab)
  expect tab.texts(css("dialog h2")) == ["Monday by eye"]
}

test "chalk that another tab turns on counts as seen, even in a pause" {
  set_time_limit(2m)
  first = open_game()
  first.press("c")
  second = open_tab("/")
  second.set_frame_rate(8)
  first.press("space")
  wait(2s)
  first.press("p")
  has_shown = each(true, false)
  if has_shown { second.press("c") }
  wait(1s)
  if has_shown { second.press("c") }
  first.press("p")
  wait(46s)
  expect first.texts(css("dialog h2")) == [if has_shown { "Monday" } else { "Monday by eye" }]
}
