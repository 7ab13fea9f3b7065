import test_tabs { css, role, wait }
import ./helpers { big_button, clock, go_to, open_game, open_replay, play_cold, take_over_at }
import ./sample_days { cold_monday_page }

with test_tabs

test "a loose page has a first page's remarks, and Practise again starts the count again" {
  set_time_limit(3m)
  tab = open_game()
  for _ in 0..2 {
    tab.press("escape")
    tab.click("Monday, 0 of 3 ducks")
    play_cold(tab)
  }

  expect tab.texts(css("blockquote")) == ["I am not angry. I am never angry. But I am cold."]
  tab.click("Watch this day")
  take_over_at(tab, 160)
  wait(11s)
  expect tab.has_text(css(".advice"), "All of Monday, taken over at 0:05.")
  expect tab.texts(css("blockquote")) == ["If I wanted a river, I have one at home."]
  tab.click("Close")
  tab.click("Practise again")
  expect clock(tab) == "0:05" and big_button(tab) == "3"
  expect tab.texts(css(".controls [role=status]")) == ["Starting in 3"]
  expect tab.is_focused("Hot water")
}

test "a hold that began in the replay pours nothing" {
  tab = open_replay(cold_monday_page())
  go_to(tab, 160)
  tab.key_down("space")
  tab.click("Take over from here")
  for _ in 0..11 {
    tab.key_repeat("space")
    wait(1s)
  }

  expect tab.name_of(role(:dialog)) == "Practice"
  expect tab.has_text(css(".ledger"), "Measures in: 1 hot and 129 cold.")
}
