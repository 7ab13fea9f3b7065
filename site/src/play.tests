import test_tabs { wait }
import ./helpers { clock, hot_measures, open_game, start }

with test_tabs

test "a long frame plays one beat, and the day doesn't race to catch up afterward" {
  tab = open_game()
  start(tab)
  tab.set_frame_rate(1)
  wait(8s)
  expect clock(tab) == "0:43" and hot_measures(tab) == 5
  tab.set_frame_rate(8)
  wait(4s)
  expect clock(tab) == "0:39" and hot_measures(tab) == 13
}

test "the day goes at the same pace on a fast screen as on a slow one" {
  tab = open_game()
  tab.set_frame_rate(each(5, 60, 144))
  start(tab)
  wait(4250ms)
  expect clock(tab) == "0:41" and hot_measures(tab) == 9
}
