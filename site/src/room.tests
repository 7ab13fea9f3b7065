import test_tabs { BrowserTab, css, wait }
import ./helpers { go_to, open_game, open_replay, start }
import ./sample_days { page_after_holding }

with test_tabs

fn looks(tab: BrowserTab, look: Str) -> Bool {
  tab.is_visible(css(".chain.{look}"))
    and tab.name_of(css(".chain")) == "The fern's chain is {look}"
}

test "the chain is down from the pull until its last measure has run, and then looks used" {
  tab = open_game()
  start(tab)
  expect looks(tab, "ready")
  tab.press("f")
  expect looks(tab, "down")
  wait(3s)
  expect looks(tab, "down")
  wait(250ms)
  expect looks(tab, "used")
  tab.press("r")
  expect looks(tab, "ready")
}

test "a replay shows the chain too, and closing time lets it up" {
  tab = open_replay(page_after_holding(:tuesday, 20, pulled_at: 196))
  for (beat, look) in [(200, "used"), (199, "down"), (197, "down"), (196, "ready")] {
    go_to(tab, beat)
    expect looks(tab, look)
  }
}

test "however it hangs, the chain is clear of all else, and it's longest when it's down" {
  set_time_limit(2m)
  tab = open_replay(page_after_holding(:sunday, 320, pulled_at: 160))
  tab.set_frame_rate(4)
  if each(false, true) { tab.resize(360, 640) }
  others = ".fern, .station, .tub-card, .rail .board, .casing, .spur, .leaving, button"
  var lengths = List<F64>()
  for beat in [160, 166, 180] {
    go_to(tab, beat)
    (chain, picture) = (tab.bounding_box(css(".chain")), tab.bounding_box(css(".stage svg")))
    expect not tab.bounding_boxes(css(others)).any(other => other.overlaps(chain))
    expect chain.y + chain.height < picture.y + picture.height
    lengths.push(chain.height)
  }

  expect lengths[1] > 1.5 * max(lengths[0], lengths[2])
}
