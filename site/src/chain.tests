import test_tabs { css, wait }
import ./helpers { open_game, start }

with test_tabs

test "the arrow keys do nothing to a day with a pull, and its replay's strip has that pull" {
  set_time_limit(2m)
  tab = open_game()
  start(tab)
  wait(250ms * 27)
  for key in ["f", "left", "right"] { tab.press(key) }
  wait(250ms * 12)
  tab.key_up("space")
  wait(37s)
  expect tab.texts(css(".signed")) == ["Mr. Yuzu, happy 25% of the time"]
  expect tab.texts(css(".ledger"))
    == ["Measures in: 34 hot and 106 cold. Measures out: 80 to the tubs and 60 to the fern."]
  tab.click("Watch this day")
  expect [1, 2].map(lane => tab.name_of(css(".lane:nth-of-type({lane})"))) == [
    "Hot water entered in beats 1 to 40",
    "Yuzu was too hot in beats 41 to 65, and too cold in beats 72 to 180",
  ]
}
