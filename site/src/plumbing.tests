import test_tabs { BrowserTab, css, wait }
import ./helpers { open_game, start }

with test_tabs

// The water from the mouth onward: "H" or "c" for a measure that's this many pixels past a slot's
// middle, and "-" for none.
fn picture(tab: BrowserTab, slots: Int, offset: Int) -> Text {
  var text = ""
  for slot in 0..slots {
    place = `.water [transform="translate(` + "{slot * 24 + 12 + offset}" + ` 0)"]`
    has_hot = tab.count(css("{place} .hot")) == 1
    text.add(if has_hot { "H" } else if tab.count(css("{place} .cold")) == 1 { "c" } else { "-" })
  }

  text
}

// On Thursday, Pip's tap is at slot 5, and is open from the second second to the fourth.
test "the pipe shows each measure where it is, as a tap takes a stretch from the middle" {
  tab = open_game(day: :thursday)
  start(tab)
  wait(1s)
  tab.key_up("space")

  // Three hot measures and a cold one have crept in, and the last is three quarters of the way.
  wait(750ms)
  expect picture(tab, 8, -6) == "cHHHcccc"

  // The tap has had two cold measures, and the first hot one is halfway down its spur.
  wait(750ms)
  expect picture(tab, 8, -12) == "ccccHH--"
  expect picture(tab, 8, 0) == "------cc"
  expect tab.count(css(".leaving .hot")) == 1
  expect (tab.attribute(css(".leaving"), "transform") else "").starts_with("translate(132 56)")
}
