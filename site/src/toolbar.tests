import test_tabs { BrowserTab, css, open_tab, wait }
import ./helpers {
  clock, go_to, hurry, is_held, open_game, open_replay, saved_book, start, start_cold, take_over_at,
}
import ./sample_days { page_after_holding }

with test_tabs

const chain = "Pull the chain"

fn play_beats(beats: Int) { wait(250ms * beats) }

// Tuesday, with the button held for its first 20 beats. This stops at beat 20.
fn begin_the_short_pour(tab: BrowserTab) {
  start(tab)
  play_beats(19)
  tab.key_up("space")
}

// Plays to closing time, and gives the page's figures: each guest's share, the hot and the cold
// measures in, and those that went to the tubs and to the fern.
fn closing_figures(tab: BrowserTab) -> List<Int> {
  hurry(tab, 53s)
  page = tab.texts(css(".signed, .ledger")).join(" ").replace("% ", " ")
  page.split(' ').list().filter_map(word => word.to_int())
}

const unpulled: List<Int> = [20, 70, 14, 144, 116, 42]
const pulled_at_20: List<Int> = [16, 60, 14, 152, 116, 50]
const pulled_at_36: List<Int> = [20, 100, 14, 154, 116, 52]

test "a pull at beat 36 hurries the short pour past Pip, however it's made" {
  set_time_limit(2m)
  tab = open_game(day: :tuesday)
  begin_the_short_pour(tab)
  play_beats(16)
  expect clock(tab) == "0:41" and not tab.is_disabled(chain)
  match each("key", "mouse", "enter") {
    "key" => tab.press("f")
    "mouse" => tab.click(chain)
    else => tab.press_in(chain, "enter")
  }

  expect tab.is_disabled(chain) and not is_held(tab)
  expect closing_figures(tab) == pulled_at_36 and tab.is_visible("Watch this day")
}

test "there's one pull a day, and starting again gives it back" {
  set_time_limit(2m)
  tab = open_game(day: :tuesday)
  begin_the_short_pour(tab)
  tab.press("f")
  starts_again = each(false, true)
  if starts_again {
    tab.press("r")
    begin_the_short_pour(tab)
  } else {
    play_beats(6)
    tab.press("f")
  }

  play_beats(if starts_again { 16 } else { 10 })
  tab.press("f")
  expect closing_figures(tab) == (if starts_again { pulled_at_36 } else { pulled_at_20 })
}

test "F starts no day, ends no pause and isn't remembered, and a pause stops a pull" {
  set_time_limit(2m)
  tab = open_game(day: :tuesday)
  tab.press("f")
  wait(2s)
  expect tab.is_disabled(chain) and tab.is_visible("Your first press starts the day")
  begin_the_short_pour(tab)
  tab.press("p")
  tab.key_down("f")
  wait(2s)
  expect tab.is_disabled(chain) and tab.is_visible("Carry on") and clock(tab) == "0:45"
  tab.press("p")
  tab.key_repeat("f")
  tab.key_up("f")
  play_beats(16)
  tab.press("f")
  play_beats(4)
  tab.press("p")
  wait(5s)
  tab.press("p")
  expect closing_figures(tab) == pulled_at_36
}

test "closing time ends a pull, and none of it is left for the next day" {
  set_time_limit(2m)
  tab = open_game(day: :tuesday)
  begin_the_short_pour(tab)
  play_beats(176)
  tab.press("f")
  expect closing_figures(tab) == [20, 70, 14, 148, 116, 46]
  tab.click("Play Tuesday again")
  begin_the_short_pour(tab)

  // The last beat's water is still running, but it's too late.
  play_beats(180)
  expect clock(tab) == "0:00" and tab.is_visible("Hot water") and tab.is_disabled(chain)
  tab.press("f")
  expect closing_figures(tab) == unpulled
}

test "during a pull, a quick press pours in a beat that would have been dry" {
  set_time_limit(2m)
  tab = open_game()
  start_cold(tab)
  play_beats(19)
  tab.press("f")
  play_beats(1)
  tab.press("space")
  expect closing_figures(tab) == [19, 2, 134, 80, 56]
  tab.click("Watch this day")
  expect tab.name_of(css(".lane:first-of-type")) == "Hot water entered in beat 1, in beat 22"
}

test "pulling doesn't let go of the big button, or take the focus from it" {
  tab = open_game()
  key = each("space", "enter")
  tab.key_down(key)
  if each(false, true) {
    tab.press("f")
  } else {
    tab.point_at(chain, 20.0, 20.0)
    tab.pointer_down()
    tab.pointer_up()
  }

  expect tab.is_disabled(chain) and is_held(tab) and tab.is_focused("Hot water")
  tab.key_up(key)
  expect not is_held(tab)
}

test "Space is still heard once the chain's button has been disabled with the focus on it" {
  tab = open_game()
  start(tab)
  tab.point_at(chain, 20.0, 20.0)
  tab.press_in(chain, "enter")
  wait(1s)
  expect tab.is_disabled(chain) and is_held(tab)
  tab.key_up("space")
  expect not is_held(tab)
}

test "the chain can't be pulled in the demo" {
  tab = open_tab("/")
  tab.set_frame_rate(4)
  wait(1s)
  expect tab.is_disabled(chain)
}

test "the chain can't be pulled in a replay or a count" {
  set_time_limit(2m)
  tab = open_replay(page_after_holding(:tuesday, 20))
  go_to(tab, 30)
  for button in ["Play", "Take over from here"] {
    tab.click(button)
    wait(2875ms)
    expect tab.is_disabled(chain)
    tab.press("f")
  }

  expect closing_figures(tab) == unpulled
}

test "practice has the original's pull just if that had begun to drain" {
  set_time_limit(2m)
  from = each(36, 37, 60)
  tab = open_replay(page_after_holding(:tuesday, 20, pulled_at: 36))
  take_over_at(tab, from)
  wait(4s)
  expect tab.is_disabled(chain) == (from > 36)
  expect closing_figures(tab) == (if from > 36 { pulled_at_36 } else { unpulled })
}

test "practice can pull at another moment, and R gives that pull back" {
  set_time_limit(2m)
  tab = open_replay(page_after_holding(:tuesday, 20, pulled_at: 36))
  saved = saved_book(tab)
  take_over_at(tab, 20)
  wait(5s)
  tab.click(chain)
  tab.press("r")
  wait(3s)
  tab.click(chain)
  expect closing_figures(tab) == pulled_at_20 and saved_book(tab) == saved
}
