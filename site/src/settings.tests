import test_tabs { css, open_tab, wait }
import ./helpers { open_game, start }

with test_tabs

test "the sound starts on, doesn't disturb the day, and stays off once it's turned off" {
  tab = open_tab("/")
  tab.set_frame_rate(8)
  tab.click("Take over on Monday")
  expect tab.attribute("Sound", "aria-pressed") == "true"
  start(tab)
  wait(12s)
  expect tab.texts(css(".dial")) == ["49°"]
  tab.press("m")
  tab.reload()
  expect tab.attribute("Sound", "aria-pressed") == "false"
}

test "the chalk can be wiped off, and stays off" {
  tab = open_game()
  expect tab.count(css(".rail, .slate")) == 2
  tab.click("Chalk marks")
  tab.reload()
  expect tab.count(css(".rail, .slate")) == 0
}
