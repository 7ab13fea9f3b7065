import test_tabs { role, wait }
import ./helpers { clock, open_game, start_cold }

with test_tabs

test "R starts again, G opens the book, and a key that's held acts once" {
  tab = open_game()
  start_cold(tab)
  wait(2s)
  tab.key_down("p")
  tab.key_repeat("p")
  tab.key_up("p")
  expect tab.is_visible("Carry on")
  tab.press("r")
  expect clock(tab) == "0:45" and tab.is_visible("Your first press starts the day")
  tab.press("g")
  expect tab.name_of(role(:dialog)) == "Guest book"
}
