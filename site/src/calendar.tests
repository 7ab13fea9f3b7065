import test_tabs { css, open_tab, role, wait }
import ./game { Game }
import ./helpers {
  clock, hot_measures, is_held, open_game, open_replay, play_cold, play_like_the_attendant,
  saved_book, start, take_over_at,
}
import ./replay
import ./water { Heat }

with test_tabs

test "the attendant keeps the baths going until the player takes over, and earns them nothing" {
  tab = open_tab("/")
  tab.set_frame_rate(4)
  wait(100s)
  expect tab.count(css(".station.pleasant")) == 5 and hot_measures(tab) > 0
  expect tab.is_visible("Sunday, 0 of 3 ducks") and tab.count(role(:dialog)) == 0
  tab.press("space")
  wait(2s)
  expect clock(tab) == "0:45" and hot_measures(tab) == 0
  expect tab.is_focused("Hot water")
}

test "any day can be chosen, even in the middle of another" {
  tab = open_game()
  start(tab)
  wait(5s)
  tab.click("Friday, 0 of 3 ducks")
  expect tab.texts(css("[aria-current=step]")) == ["Fri"]
  expect tab.texts(css(".name")) == ["Momo", "Tusk", "Fenwick", "Duchess"]
  expect tab.texts(css(".dial")) == ["47°", "18°", "27°", "35°"]
  expect tab.texts(css(".status")).map(text => text[13..]) == ["14 s", "2 s", "19 s", "19 s"]
  expect clock(tab) == "1:00" and hot_measures(tab) == 0
}

test "after a day is chosen with Enter, Enter pours" {
  tab = open_game()
  tab.press_in("Friday, 0 of 3 ducks", "enter")
  tab.key_down("enter")
  expect is_held(tab)
}

test "however a day is set up, and whatever came before, the big button has the focus" {
  set_time_limit(2m)
  tab = open_game()
  phase = each("ready", "playing", "paused", "closed")
  if phase is "playing" | "paused" { tab.press("space") }
  if phase == "paused" { tab.press("p") }
  if phase == "closed" {
    play_cold(tab)
    tab.press("escape")
  }

  (target, key) = each(
    ("Monday, 0 of 3 ducks", "enter"),
    ("Friday, 0 of 3 ducks", "enter"),
    ("Chalk marks", "r"),
    ("Start again", "enter"),
  )

  if phase == "ready" and target == "Start again" { return }  // It's disabled.
  tab.press_in(target, key)
  expect tab.is_focused("Hot water")
}

test "a day shows its ducks, and the next visit starts on the day after" {
  set_time_limit(2m)
  tab = open_game()
  play_like_the_attendant(tab, :monday)
  expect tab.has_text(css(".advice"), "For a gold seal")
  tab.reload()
  expect tab.is_visible("Monday, 3 of 3 ducks") and tab.count(css("nav .is-earned")) == 3
  expect tab.is_visible("Take over on Tuesday")
}

test "three ducks without the chalk earn a gold seal, with a pull of the chain or without" {
  set_time_limit(2m)
  tab = open_game()
  tab.press("c")
  has_pull = each(false, true)
  play_like_the_attendant(tab, :monday, pulled_at: if has_pull { 20 } else { none })
  expect tab.has_text(css(".ledger"), "{if has_pull { 56 } else { 50 }} to the fern")
  tab.click("Close")
  expect tab.is_visible("Monday, 3 of 3 ducks, gold seal")
  expect tab.count(css("nav .is-mastered")) == 1
}

test "Sunday can be won from the keyboard, and is the end of the week" {
  set_time_limit(2m)
  tab = open_game(day: :sunday)
  play_like_the_attendant(tab, :sunday)
  expect tab.name_of(css("dialog .ducks")) == "3 of 3 ducks" and tab.count(css("blockquote")) == 5
  expect tab.texts(css("dialog footer button")) == ["Watch this day", "Play Sunday again"]
}

test "practice with the chalk wiped earns no seal for a day that was won with it" {
  set_time_limit(2m)
  tab = open_game()
  play_like_the_attendant(tab, :monday)
  saved = saved_book(tab)
  tab.click("Watch this day")
  tab.press("c")
  take_over_at(tab, 179)
  wait(6s)
  expect tab.texts(css(".signed")) == ["Mr. Yuzu, happy 100% of the time (originally 100%)"]
  tab.click("Close")
  expect tab.is_visible("Monday, 3 of 3 ducks") and tab.count(css("nav .is-mastered")) == 0
  expect saved_book(tab) == saved
}

test "a perfect practice of a whole day earns no ducks" {
  set_time_limit(2m)
  two_presses = List.filled_by(180, beat => if beat is 0 | 6 { Heat.hot } else { Heat.cold })
  tab = open_replay(replay.page_for(Game.rerun(:monday, two_presses), false))
  saved = saved_book(tab)
  tab.click("Take over from here")
  wait(3s)
  play_like_the_attendant(tab, :monday)
  expect tab.texts(css(".signed")) == ["Mr. Yuzu, happy 100% of the time (originally 20%)"]
  tab.click("Close")
  expect tab.count(css("nav .is-earned")) == 0 and saved_book(tab) == saved
}
