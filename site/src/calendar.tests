import test_tabs { css, wait }
import ./helpers { clock, hot_measures, open_game, play_like_the_attendant, start }

with test_tabs

test "any day can be chosen, even in the middle of another" {
  tab = open_game()
  start(tab)
  wait(5s)
  tab.click("Friday, 0 of 3 ducks")
  expect tab.texts(css("[aria-current=step]")) == ["Fri"]
  expect tab.texts(css(".name")) == ["Momo", "Tusk", "Fenwick", "Duchess"]
  expect tab.texts(css(".dial")) == ["47°", "18°", "27°", "35°"]
  expect tab.texts(css(".status")).map(text => text[13..]) == ["14 s", "2 s", "19 s", "19 s"]
  expect clock(tab) == "1:00" and hot_measures(tab) == 0
}

test "a day shows its ducks, and the next visit starts on the day after" {
  set_time_limit(2m)
  tab = open_game()
  play_like_the_attendant(tab, :monday)
  expect tab.has_text(css(".advice"), "For a gold seal")
  tab.reload()
  expect tab.is_visible("Monday, 3 of 3 ducks") and tab.count(css("nav .is-earned")) == 3
  expect tab.is_visible("Take over on Tuesday")
}

test "three ducks without the chalk earn a gold seal, with a pull of the chain or without" {
  set_time_limit(2m)
  tab = open_game()
  tab.press("c")
  has_pull = each(false, true)
  play_like_the_attendant(tab, :monday, pulled_at: if has_pull { 20 } else { none })
  expect tab.has_text(css(".ledger"), "{if has_pull { 56 } else { 50 }} to the fern")
  tab.click("Close")
  expect tab.is_visible("Monday, 3 of 3 ducks, gold seal")
  expect tab.count(css("nav .is-mastered")) == 1
}

test "Sunday can be won from the keyboard, and is the end of the week" {
  set_time_limit(2m)
  tab = open_game(day: :sunday)
  play_like_the_attendant(tab, :sunday)
  expect tab.name_of(css("dialog .ducks")) == "3 of 3 ducks" and tab.count(css("blockquote")) == 5
  expect tab.texts(css("dialog footer button")) == ["Watch this day", "Play Sunday again"]
}
