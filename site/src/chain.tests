// The fern's chain on the page: when it can be pulled, what a pull does, and how it looks.
import test_tabs { BrowserTab, css, open_tab, wait }
import ./helpers {
  clock, expect_a_clear_picture, go_to, hurry, is_held, open_game, open_on, open_replay, saved_book,
  start, start_cold, take_over_at,
}
import ./sample_days { sheet_after_holding }

with test_tabs

const chain_button = "Pull the chain"

fn play_beats(beats: Int) { wait(250ms * beats) }

// Tuesday, with the button held for its first 20 beats. This stops at beat 20.
fn begin_the_short_pour(tab: BrowserTab) {
  start(tab)
  play_beats(19)
  tab.key_up("space")
}

// Plays to closing time, and gives the page's figures: each guest's share, the hot and the cold
// measures in, and those that went to the tubs and to the fern.
fn closing_figures(tab: BrowserTab) -> List<Int> {
  hurry(tab, 53s)
  page = tab.texts(css(".signed, .ledger")).join(" ").replace("% ", " ")
  page.split(' ').list().filter_map(word => word.to_int())
}

const unpulled: List<Int> = [20, 70, 14, 144, 116, 42]
const pulled_at_20: List<Int> = [16, 60, 14, 152, 116, 50]
const pulled_at_36: List<Int> = [20, 100, 14, 154, 116, 52]

test "a pull at beat 36 hurries the short pour past Pip, however it's made" {
  set_time_limit(2m)
  tab = open_game(day: :tuesday)
  begin_the_short_pour(tab)
  play_beats(16)
  expect clock(tab) == "0:41" and not tab.is_disabled(chain_button)
  match each("key", "mouse", "enter") {
    "key" => tab.press("f")
    "mouse" => tab.click(chain_button)
    else => tab.press_in(chain_button, "enter")
  }

  expect tab.is_disabled(chain_button) and not is_held(tab)
  expect closing_figures(tab) == pulled_at_36 and tab.is_visible("Watch this day")
}

test "there's one pull a day, and starting again gives it back" {
  set_time_limit(2m)
  tab = open_game(day: :tuesday)
  begin_the_short_pour(tab)
  tab.press("f")
  starts_again = each(false, true)
  if starts_again {
    tab.press("r")
    begin_the_short_pour(tab)
  } else {
    play_beats(6)
    tab.press("f")
  }

  play_beats(if starts_again { 16 } else { 10 })
  tab.press("f")
  expect closing_figures(tab) == (if starts_again { pulled_at_36 } else { pulled_at_20 })
}

test "F starts no day, ends no pause and isn't remembered, and a pause stops a pull" {
  set_time_limit(2m)
  tab = open_game(day: :tuesday)
  tab.press("f")
  wait(2s)
  expect tab.is_disabled(chain_button) and tab.is_visible("Your first press starts the day")
  begin_the_short_pour(tab)
  tab.press("p")
  tab.key_down("f")
  wait(2s)
  expect tab.is_disabled(chain_button) and tab.is_visible("Carry on") and clock(tab) == "0:45"
  tab.press("p")
  tab.key_repeat("f")
  tab.key_up("f")
  play_beats(16)
  tab.press("f")
  play_beats(4)
  tab.press("p")
  wait(5s)
  tab.press("p")
  expect closing_figures(tab) == pulled_at_36
}

test "closing time ends a pull, and none of it is left for the next day" {
  set_time_limit(2m)
  tab = open_game(day: :tuesday)
  begin_the_short_pour(tab)
  play_beats(176)
  tab.press("f")
  expect closing_figures(tab) == [20, 70, 14, 148, 116, 46]
  tab.click("Play Tuesday again")
  begin_the_short_pour(tab)

  // The last beat's water is still running, but it's too late.
  play_beats(180)
  expect clock(tab) == "0:00" and tab.is_visible("Hot water") and tab.is_disabled(chain_button)
  tab.press("f")
  expect closing_figures(tab) == unpulled
}

test "during a pull, a quick press pours in a beat that would have been dry" {
  set_time_limit(2m)
  tab = open_game()
  start_cold(tab)
  play_beats(19)
  tab.press("f")
  play_beats(1)
  tab.press("space")
  expect closing_figures(tab) == [19, 2, 134, 80, 56]
  tab.click("Watch this day")
  expect tab.name_of(css(".lane:first-of-type")) == "Hot water entered in beat 1, in beat 22"
}

test "pulling doesn't let go of the big button, or take the focus from it" {
  tab = open_game()
  key = each("space", "enter")
  tab.key_down(key)
  if each(false, true) {
    tab.press("f")
  } else {
    tab.point_at(chain_button, 20.0, 20.0)
    tab.pointer_down()
    tab.pointer_up()
  }

  expect tab.is_disabled(chain_button) and is_held(tab) and tab.is_focused("Hot water")
  tab.key_up(key)
  expect not is_held(tab)
}

test "Space is still heard once the chain's button has been disabled with the focus on it" {
  tab = open_game()
  start(tab)
  tab.point_at(chain_button, 20.0, 20.0)
  tab.press_in(chain_button, "enter")
  wait(1s)
  expect tab.is_disabled(chain_button) and is_held(tab)
  tab.key_up("space")
  expect not is_held(tab)
}

test "the chain can't be pulled in the demo" {
  tab = open_tab("/")
  tab.set_frame_rate(4)
  wait(1s)
  expect tab.is_disabled(chain_button)
}

test "the chain can't be pulled in a replay or a count" {
  set_time_limit(2m)
  tab = open_replay(sheet_after_holding(:tuesday, 20))
  go_to(tab, 30)
  for button in ["Play", "Take over from here"] {
    tab.click(button)
    wait(2875ms)
    expect tab.is_disabled(chain_button)
    tab.press("f")
  }

  expect closing_figures(tab) == unpulled
}

test "practice has the original's pull just if that had begun to drain" {
  set_time_limit(2m)
  from = each(36, 37, 60)
  tab = open_replay(sheet_after_holding(:tuesday, 20, pulled_at: 36))
  take_over_at(tab, from)
  wait(4s)
  expect tab.is_disabled(chain_button) == (from > 36)
  expect closing_figures(tab) == (if from > 36 { pulled_at_36 } else { unpulled })
}

test "practice can pull at another moment, and R gives that pull back" {
  set_time_limit(2m)
  tab = open_replay(sheet_after_holding(:tuesday, 20, pulled_at: 36))
  saved = saved_book(tab)
  take_over_at(tab, 20)
  wait(5s)
  tab.click(chain_button)
  tab.press("r")
  wait(3s)
  tab.click(chain_button)
  expect closing_figures(tab) == pulled_at_20 and saved_book(tab) == saved
}

fn looks(tab: BrowserTab, look: Str) -> Bool {
  tab.is_visible(css(".chain.{look}"))
    and tab.name_of(css(".chain")) == "The fern's chain is {look}"
}

test "the chain is down from the pull until its last measure has run, and then looks used" {
  tab = open_game()
  start(tab)
  expect looks(tab, "ready")
  tab.press("f")
  expect looks(tab, "down")
  wait(3s)
  expect looks(tab, "down")
  wait(250ms)
  expect looks(tab, "used")
  tab.press("r")
  expect looks(tab, "ready")
}

test "a replay shows the chain too, and closing time lets it up" {
  tab = open_replay(sheet_after_holding(:tuesday, 20, pulled_at: 196))
  for (beat, look) in [(200, "used"), (199, "down"), (197, "down"), (196, "ready")] {
    go_to(tab, beat)
    expect looks(tab, look)
  }
}

test "however it hangs, the chain is clear of all else, and it's longest when it's down" {
  set_time_limit(2m)
  tab = open_replay(sheet_after_holding(:sunday, 320, pulled_at: 160))
  tab.set_frame_rate(4)
  if each(false, true) { tab.resize(360, 640) }
  others = ".fern, .station, .tub-card, .rail .board, .casing, .spur, .leaving, button"
  var lengths = List<F64>()
  for beat in [160, 166, 180] {
    go_to(tab, beat)
    (chain, picture) = (tab.bounding_box(css(".chain")), tab.bounding_box(css(".stage svg")))
    expect not tab.bounding_boxes(css(others)).any(other => other.overlaps(chain))
    expect chain.y + chain.height < picture.y + picture.height
    lengths.push(chain.height)
  }

  expect lengths[1] > 1.5 * max(lengths[0], lengths[2])
}

test "the arrow keys do nothing to a day with a pull, and its replay's strip has that pull" {
  set_time_limit(2m)
  tab = open_game()
  start(tab)
  play_beats(27)
  for key in ["f", "left", "right"] { tab.press(key) }
  play_beats(12)
  tab.key_up("space")
  wait(37s)
  expect tab.texts(css(".signed")) == ["Mr. Yuzu, happy 25% of the time"]
  expect tab.texts(css(".ledger"))
    == ["Measures in: 34 hot and 106 cold. Measures out: 80 to the tubs and 60 to the fern."]
  tab.click("Watch this day")
  expect [1, 2].map(lane => tab.name_of(css(".lane:nth-of-type({lane})"))) == [
    "Hot water entered in beats 1 to 40",
    "Yuzu was too hot in beats 41 to 65, and too cold in beats 72 to 180",
  ]
}

test "on a phone, one thumb can hold the big button all day while the other pulls the chain" {
  set_time_limit(5m)
  tab = open_on(:finger, 360, 640)
  tab.tap("Sunday, 0 of 3 ducks")
  tab.finger_down("Hot water", 60.0, 25.0)
  wait(39750ms)
  tab.finger_down(chain_button, 20.0, 20.0, finger: 2)
  if each(false, true) { tab.finger_move(css(".tools"), 20.0, 240.0, finger: 2) }
  tab.finger_up(finger: 2)
  wait(1500ms)
  expect is_held(tab) and tab.is_disabled(chain_button)
  expect tab.is_visible(css(".chain.down"))
  expect_a_clear_picture(tab, 360, 640)
  picture = tab.bounding_box(css(".stage svg"))
  expect (picture.width.round(), picture.height.round()) == (294.0, 478.0)
  wait(41s)
  expect tab.texts(css(".ledger"))
    == ["Measures in: 384 hot and 0 cold. Measures out: 336 to the tubs and 48 to the fern."]
}
