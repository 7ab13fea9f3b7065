import test_tabs { role, wait }
import ./helpers { open_replay }
import ./sample_days { cold_monday_sheet }

with test_tabs

test "a small button's tip gives its name and its key" {
  (button, tip) = each(("Back a beat", "Back a beat ←"), ("Guest book", "Guest book G"))
  tab = open_replay(cold_monday_sheet())
  tab.hover(button)
  wait(2s)
  expect tab.texts(role(:tooltip)) == [tip]
}
