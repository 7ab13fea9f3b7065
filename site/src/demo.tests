import test_tabs { css, open_tab, role, wait }
import ./helpers { clock, hot_measures, look_away, start }

with test_tabs

test "left alone, the demo runs down to 0:00 and starts over, with no dialog" {
  set_time_limit(2m)
  tab = open_tab("/")
  tab.set_frame_rate(4)
  var shown: List<Text> = [clock(tab)]
  for _ in 0..67 * 4 {
    wait(250ms)
    if shown.last() != clock(tab) { shown.push(clock(tab)) }
    expect tab.count(role(:dialog)) == 0
  }

  whole_run = List.filled_by(64, gone => "{(63 - gone) / 60}:{((63 - gone) % 60).zero_pad(2)}")

  // A run takes 63 seconds, so four more reach 0:59.
  expect shown == whole_run + whole_run[..5]
}

test "the attendant keeps the baths going until the player takes over, and earns them nothing" {
  tab = open_tab("/")
  tab.set_frame_rate(4)
  wait(100s)
  expect tab.count(css(".station.pleasant")) == 5 and hot_measures(tab) > 0
  expect tab.is_visible("Sunday, 0 of 3 ducks") and tab.count(role(:dialog)) == 0
  tab.press("space")
  wait(2s)
  expect clock(tab) == "0:45" and hot_measures(tab) == 0
  expect tab.is_focused("Hot water")
}

test "P, R and looking away don't hand the attendant's half-won day to the player" {
  tab = open_tab("/")
  tab.set_frame_rate(4)
  for key in ["p", "p", "r"] { tab.press(key) }
  look_away(tab)
  wait(2s)
  expect tab.is_visible("Take over on Monday") and clock(tab) != "1:03"
}

test "for someone who asks for less motion, the demo stands still but their own day runs" {
  tab = open_tab("/")
  tab.set_reduced_motion(true)
  tab.reload()
  tab.set_frame_rate(8)
  wait(3s)
  expect clock(tab) == "1:03"
  tab.click("Take over on Monday")
  start(tab)
  wait(2s)
  expect clock(tab) == "0:43"
}
