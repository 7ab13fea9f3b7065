import test_tabs { css }
import ./helpers { go_to, open_replay }
import ./sample_days { cold_monday_page }

with test_tabs

test "in a replay, the valve shows the last water to enter" {
  tab = open_replay(cold_monday_page())
  for beat in 0..=4 {
    go_to(tab, beat)
    expect tab.count(css(".valve.is-hot")) == Int(beat is 1 | 2)
  }
}
