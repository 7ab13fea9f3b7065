import test_tabs { css, role, wait }
import ./helpers { clock, open_game, start_cold }

with test_tabs

test "help pauses the day, and lists the regulars from coldest to hottest" {
  tab = open_game()
  start_cold(tab)
  tab.press("?")
  expect tab.texts(css("dialog ul li")) == [
    "Pip 8–16°", "Tusk 14–22°", "Fenwick 23–31°", "Duchess 32–38°", "Yuzu 37–45°", "Momo 43–51°",
  ]
  tab.press("space")
  wait(10s)
  tab.click("Got it")
  expect tab.count(role(:dialog)) == 0 and clock(tab) == "0:45"
}

test "help explains watching and practising, and lists their keys" {
  tab = open_game()
  tab.press("?")
  expect tab.texts(css("dialog ol b"))[5..] == ["Watch a day again.", "Practise from any moment."]
  expect tab.is_visible("Back a beat, in a replay")
    and tab.is_visible("Forward a beat, in a replay")
}

test "help explains the chain, and lists its key" {
  tab = open_game()
  tab.press("?")
  expect tab.has_text(css("dialog ol"), "For 3 seconds the fern drains the far end")
  expect tab.is_visible("Pull the fern's chain")
}
