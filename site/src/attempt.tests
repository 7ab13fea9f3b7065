import test_tabs { role, wait }
import ./helpers {
  Break, clock, hot_measures, is_held, open_game, start, start_cold, take_a_break, touch_space,
}
import ./plain_day { PlainDay, Touch }

with test_tabs

test "a pause stops the clock and the water, and a press carries on" {
  tab = open_game()
  start(tab)
  wait(2s)
  tab.press("p")
  wait(10s)
  expect clock(tab) == "0:43" and hot_measures(tab) == 5
  expect tab.is_visible("Paused. Press to carry on")
  tab.key_repeat("space")
  expect not is_held(tab) and tab.is_visible("Carry on")
  tab.key_up("space")
  start(tab)
  wait(1s)
  expect clock(tab) == "0:42"
}

test "leaving the tab pauses the day and lets go of the button" {
  tab = open_game()
  start(tab)
  wait(2s)
  tab.hide()
  wait(1m)
  tab.show()
  wait(5s)
  expect not is_held(tab) and clock(tab) == "0:43"
  tab.click("Carry on")
  wait(2s)
  expect clock(tab) == "0:41" and hot_measures(tab) == 5
}

test "a window that loses the focus pauses the day, even though it's still in view" {
  tab = open_game()
  start(tab)

  // Moving the focus within the page does no harm.
  tab.focus("Pull the chain")
  wait(2s)
  expect is_held(tab) and clock(tab) == "0:43"

  // That's the last control, so Tab goes on to the browser's own.
  tab.press("tab")
  wait(5s)
  expect not is_held(tab) and clock(tab) == "0:43"

  // It does so every time.
  tab.click("Carry on")
  wait(2s)
  tab.press_in("Pull the chain", "tab")
  wait(5s)
  expect tab.is_visible("Carry on") and clock(tab) == "0:41"
}

test "opening the book pauses the day" {
  tab = open_game()
  start(tab)
  tab.click("Guest book")
  wait(1m)
  tab.press("escape")
  expect clock(tab) == "0:45" and tab.is_visible("Carry on")
}

test "no key starts the day again behind a dialog" {
  tab = open_game()
  start_cold(tab)
  wait(2s)
  tab.press(each("g", "?"))
  for key in ["p", "space", "enter", "r"] {
    tab.press(key)
    wait(2s)
    expect tab.is_visible(role(:dialog)) and clock(tab) == "0:43"
  }
}

test "a press that hasn't poured yet still counts after a pause" {
  tab = open_game()
  start_cold(tab)
  for key in ["space", "p", "p"] { tab.press(key) }
  wait(3s)
  expect clock(tab) == "0:42" and hot_measures(tab) == 2
}

test "a button that's held all through a pause goes on pouring hot" {
  tab = open_game()
  start(tab)
  for key in ["p", "p"] { tab.press(key) }
  wait(2s)
  expect is_held(tab) and hot_measures(tab) == 5
}

type Moves = List<(Touch, Break)> where it.size <= 10

// The plain model knows nothing of pauses.
test "however the player presses and pauses, the water is as if they hadn't paused" (moves: Moves) {
  set_time_limit(10m)
  tab = open_game()
  var plain = PlainDay(:monday)
  start(tab)
  plain.play(:hold)
  for (touch, rest) in moves {
    touch_space(tab, touch, plain.is_held)

    // A dialog or another tab lets go of the button, since the page might not hear the key go up.
    lets_go = touch == :hold and rest is :for_a_dialog | :for_another_tab
    take_a_break(tab, rest)
    wait(250ms)
    if lets_go { tab.key_up("space") }
    plain.play(if not lets_go { touch } else if plain.is_held { :let_go } else { :tap })
    expect is_held(tab) == plain.is_held
    expect hot_measures(tab) == plain.pipe.count(heat => heat == :hot)
  }
}
