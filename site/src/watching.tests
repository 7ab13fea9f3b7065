import test_tabs { css }
import ./helpers { go_to, held_for, open_replay }

with test_tabs

test "in a replay, the valve shows the last water to enter" {
  tab = open_replay([held_for(:monday, 1)])
  for beat in 0..=4 {
    go_to(tab, beat)
    expect tab.count(css(".valve.is-hot")) == Int(beat is 1 | 2)
  }
}
