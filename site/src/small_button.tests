import test_tabs { role, wait }
import ./helpers { held_for, open_replay }

with test_tabs

test "a small button's tip gives its name and its key" {
  (button, tip) = each(("Back a beat", "Back a beat ←"), ("Guest book", "Guest book G"))
  tab = open_replay([held_for(:monday, 1)])
  tab.hover(button)
  wait(2s)
  expect tab.texts(role(:tooltip)) == [tip]
}
