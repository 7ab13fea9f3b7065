import test_tabs { BrowserTab, css, wait }
import ./helpers { open_game, start, start_cold }

with test_tabs

// The left edge and the width of a bar in the timetable, where a second is 9.5 wide.
fn bar(tab: BrowserTab, number: Int) -> (Text, Text) {
  target = css(".timetable rect:nth-of-type({number + 1})")
  (tab.attribute(target, "x") else "", tab.attribute(target, "width") else "")
}

test "the card counts down to each opening, and the timetable shows it coming" {
  tab = open_game()
  expect tab.texts(css(".tub-card text"))
    == ["Yuzu", "Likes 37–45°", "100%", "happy", "Tap opens in 8 s"]
  expect tab.count(css(".opening")) == 1 and bar(tab, 1) == ("76", "38")
  start(tab)
  wait(3875ms)
  expect bar(tab, 1) == ("38", "38") and bar(tab, 2) == ("114", "38")
  wait(6s)
  expect tab.texts(css(".status")) == ["Tap open"] and bar(tab, 1) == ("0", "19")
  wait(3125ms)
  expect tab.texts(css(".status")) == ["Tap opens in 3 s"]
  wait(31s)
  expect tab.texts(css(".status")) == ["Done for today"] and tab.count(css(".opening")) == 0
}

test "the card gives the share of the day so far that was pleasant" {
  tab = open_game()
  start_cold(tab)

  // The third cold measure, in the 35th beat, is too much for him. So 34 beats of 68 were pleasant.
  wait(16750ms)
  expect tab.texts(css(".comfort")) == ["50%"]
}

test "each card gives its own bather's share" {
  tab = open_game(day: :tuesday)
  start_cold(tab)

  // Cold water suits Pip, but Momo's second measure of it, in the 34th beat of 50, is too much.
  wait(12250ms)
  expect tab.texts(css(".name")) == ["Momo", "Pip"]
  expect tab.texts(css(".comfort")) == ["66%", "100%"]
}

test "the timetable ends at closing time, even in the middle of an opening" {
  tab = open_game(day: :tuesday)
  start(tab)
  wait(43875ms)

  // Momo's last turn would run from 48 seconds to 51, but the baths close at 50.
  last_turn = css("[data-guest=monkey] .opening")
  expect tab.attribute(last_turn, "x") == "38" and tab.attribute(last_turn, "width") == "19"
}
