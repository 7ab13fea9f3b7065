import test_tabs { css, wait }
import ./helpers { hot_measures, is_held, open_game, play_cold, start }

with test_tabs

test "holding Space feeds hot water, and letting go feeds cold" {
  tab = open_game()
  start(tab)
  wait(2s)
  expect is_held(tab) and hot_measures(tab) == 5
  tab.key_up("space")
  wait(2s)
  expect not is_held(tab) and hot_measures(tab) == 5
  expect tab.count(css(".water .measure")) == 40
}

test "a quick click feeds one hot measure" {
  tab = open_game()
  tab.click("Hot water")
  wait(3s)
  expect hot_measures(tab) == 1
}

test "a pointer that slides off the button holds it until it's lifted" {
  tab = open_game()
  tab.hover("Hot water")
  tab.pointer_down()
  tab.point_at(css("h1"), 5.0, 5.0)
  expect is_held(tab)
  tab.pointer_up()
  expect not is_held(tab)
}

test "a touch that's interrupted lets go of the button" {
  tab = open_game()
  tab.finger_down("Hot water", 60.0, 30.0)
  expect is_held(tab)
  tab.cancel_touch()
  expect not is_held(tab)
}

test "Enter holds the button too, which stays down until both keys are up" {
  tab = open_game()
  tab.focus("Hot water")
  tab.key_down("enter")
  tab.key_down("space")
  tab.key_up("space")
  expect is_held(tab)
  tab.key_up("enter")
  expect not is_held(tab)
}

test "the valve shows hot just while the button is down" {
  tab = open_game()
  expect tab.count(css(".valve.is-hot")) == 0
  start(tab)
  expect tab.count(css(".valve.is-hot")) == 1
}

test "Space still pours after a click on another button" {
  tab = open_game()
  tab.click("Chalk marks")
  tab.press("space")
  wait(1s)
  expect hot_measures(tab) == 1 and tab.count(css(".rail")) == 0
}

test "after a day is chosen with Enter, Enter pours" {
  tab = open_game()
  tab.press_in("Friday, 0 of 3 ducks", "enter")
  tab.key_down("enter")
  expect is_held(tab)
}

test "however a day is set up, and whatever came before, the big button has the focus" {
  set_time_limit(2m)
  tab = open_game()
  phase = each("ready", "playing", "paused", "closed")
  if phase is "playing" | "paused" { tab.press("space") }
  if phase == "paused" { tab.press("p") }
  if phase == "closed" {
    play_cold(tab)
    tab.press("escape")
  }

  (target, key) = each(
    ("Monday, 0 of 3 ducks", "enter"),
    ("Friday, 0 of 3 ducks", "enter"),
    ("Chalk marks", "r"),
    ("Start again", "enter"),
  )

  if phase == "ready" and target == "Start again" { return }  // It's disabled.
  tab.press_in(target, key)
  expect tab.is_focused("Hot water")
}
