import test_tabs { BrowserTab, css, wait }
import ./helpers { open_game, start }

with test_tabs

fn hand_height(tab: BrowserTab) -> F64 {
  (tab.attribute(css(".hand"), "cy") else "").to_float() else panic("the hand is nowhere")
}

test "Mr. Yuzu reaches for his tap at eight seconds, and lets go at twelve" {
  tab = open_game()
  start(tab)
  wait(6s)
  expect hand_height(tab) == 80.0
  wait(1s)
  expect 8.0 < hand_height(tab) < 80.0 and tab.count(css(".tap.is-open")) == 0
  wait(1s)
  expect hand_height(tab) == 8.0 and tab.count(css(".tap.is-open")) == 1
  wait(3750ms)
  expect hand_height(tab) == 8.0 and tab.count(css(".tap.is-open")) == 1
  wait(750ms)
  expect hand_height(tab) == 80.0 and tab.count(css(".tap.is-open")) == 0
}

test "the tap runs with the water that was poured earlier, and not with what's poured now" {
  tab = open_game()
  start(tab)
  wait(7s)
  tab.key_up("space")
  expect tab.texts(css(".dial")) == ["40°"] and tab.count(css(".outcry")) == 0
  wait(3s)
  expect tab.count(css(".stream.hot")) == 1

  // Nine hot measures take the tub from 40 degrees to 46, which is one too many for him.
  expect tab.texts(css(".dial")) == ["46°"] and tab.texts(css(".outcry")) == ["Phew."]
  wait(1500ms)
  expect tab.count(css(".stream.cold")) == 1
}
