import test_tabs { css, role, wait }
import ./helpers { hot_measures, is_held, open_game, start }

with test_tabs

test "the day waits for the first press" {
  tab = open_game()
  wait(3s)
  expect tab.texts(role(:timer)) == ["0:45"]
  expect tab.count(css(".water .measure.cold")) == 40
  start(tab)
  wait(3s)
  expect tab.texts(role(:timer)) == ["0:42"]
}

test "holding Space feeds hot water, and letting go feeds cold" {
  tab = open_game()
  start(tab)
  wait(2s)
  expect is_held(tab) and hot_measures(tab) == 5
  tab.key_up("space")
  wait(2s)
  expect not is_held(tab) and hot_measures(tab) == 5
  expect tab.count(css(".water .measure")) == 40
}

test "a quick click feeds one hot measure" {
  tab = open_game()
  tab.click("Hot water")
  wait(3s)
  expect hot_measures(tab) == 1
}

test "a pointer that slides off the button holds it until it's lifted" {
  tab = open_game()
  tab.hover("Hot water")
  tab.pointer_down()
  tab.point_at(css("h1"), 5.0, 5.0)
  expect is_held(tab)
  tab.pointer_up()
  expect not is_held(tab)
}

test "a touch that's interrupted lets go of the button" {
  tab = open_game()
  tab.finger_down("Hot water", 60.0, 30.0)
  expect is_held(tab)
  tab.cancel_touch()
  expect not is_held(tab)
}

test "the whole game fits the window, however it's held" {
  set_time_limit(2m)
  (width, height) = each((390, 800), (360, 640), (844, 390), (768, 1024), (1024, 700), (1920, 1080))
  tab = open_game()
  tab.resize(width, height)
  expect not tab.overflows_horizontally(css("html"))
  stage = tab.bounding_box(css(".stage svg"))
  expect (stage.height > stage.width) == (height > width)
  for box in tab.bounding_boxes(css("button")) {
    expect box.y >= 0.0 and box.y + box.height <= F64(height) and not box.overlaps(stage)
  }
}

test "turning the phone turns the pipe, and the day goes on" {
  tab = open_game()
  start(tab)
  wait(1s)
  expect tab.attribute(css(".stage svg"), "viewBox") == "0 0 1200 520"
  tab.resize(390, 800)
  wait(1s)
  expect tab.attribute(css(".stage svg"), "viewBox") == "0 0 600 1250"
  expect tab.texts(role(:timer)) == ["0:43"] and hot_measures(tab) == 5
}

test "nothing that's pressed at random breaks the page" {
  set_time_limit(2m)
  open_game().run_random_steps(60)
}
