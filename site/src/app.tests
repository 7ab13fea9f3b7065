import test_tabs { css, role, wait }
import ./helpers { hot_measures, is_held, open_game, start }

with test_tabs

test "the day waits for the first press" {
  tab = open_game()
  wait(3s)
  expect tab.texts(role(:timer)) == ["0:45"]
  expect tab.count(css(".water .measure.cold")) == 40
  start(tab)
  wait(3s)
  expect tab.texts(role(:timer)) == ["0:42"]
}

test "holding Space feeds hot water, and letting go feeds cold" {
  tab = open_game()
  start(tab)
  wait(2s)
  expect is_held(tab) and hot_measures(tab) == 5
  tab.key_up("space")
  wait(2s)
  expect not is_held(tab) and hot_measures(tab) == 5
  expect tab.count(css(".water .measure")) == 40
}

test "a quick click feeds one hot measure" {
  tab = open_game()
  tab.click("Hot water")
  wait(3s)
  expect hot_measures(tab) == 1
}

test "a pointer that slides off the button holds it until it's lifted" {
  tab = open_game()
  tab.hover("Hot water")
  tab.pointer_down()
  tab.point_at(css("h1"), 5.0, 5.0)
  expect is_held(tab)
  tab.pointer_up()
  expect not is_held(tab)
}

test "a touch that's interrupted lets go of the button" {
  tab = open_game()
  tab.finger_down("Hot water", 60.0, 30.0)
  expect is_held(tab)
  tab.cancel_touch()
  expect not is_held(tab)
}
