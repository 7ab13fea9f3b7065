import test_tabs { open_tab, role, wait }
import ./helpers { clock }

with test_tabs

test "left alone, the demo runs down to 0:00 and starts over, with no dialog" {
  set_time_limit(2m)
  tab = open_tab("/")
  tab.set_frame_rate(4)
  var shown: List<Text> = [clock(tab)]
  for _ in 0..67 * 4 {
    wait(250ms)
    if shown.last() != clock(tab) { shown.push(clock(tab)) }
    expect tab.count(role(:dialog)) == 0
  }

  whole_run = List.filled_by(64, gone => "{(63 - gone) / 60}:{((63 - gone) % 60).zero_pad(2)}")

  // A run takes 63 seconds, so four more reach 0:59.
  expect shown == whole_run + whole_run[..5]
}
