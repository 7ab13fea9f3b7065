import test_tabs { BrowserTab, css, wait }
import ./helpers { clock, go_to, is_paused_at, open_game, open_replay, start_cold }
import ./sample_days { sample_sheet }

with test_tabs

fn sources(tab: BrowserTab) -> List<Text> { tab.texts(css(".source")) }

test "each guest's latest measure says where it came from, and leads back to its pour" {
  tab = open_replay(sample_sheet())
  pips = css(".source[data-guest=penguin]")
  expect sources(tab) == ["Momo Nothing drawn yet", "Pip Nothing drawn yet"]
    and tab.is_disabled(pips)
  go_to(tab, 13)
  expect sources(tab) == ["Momo Nothing drawn yet", "Pip In the pipe at opening"]
    and tab.is_disabled(pips)
  go_to(tab, 118)
  expect sources(tab)[0] == "Momo Cold, poured at 0:26"
  go_to(tab, 60)
  expect sources(tab) == ["Momo Hot, poured at 0:44", "Pip Hot, poured at 0:49"]
  tab.press_in(pips, "enter")
  expect is_paused_at(tab, 6) and clock(tab) == "0:49" and tab.is_focused("Beat")
}

// Where each of a lane's bars of this kind starts, and how wide it is.
fn bars(tab: BrowserTab, lane: Int, kind: Str) -> List<Text> {
  own = ".lane:nth-of-type({lane}) rect"
  var found = List<Text>()
  for i in 1..=tab.count(css(own)) {
    bar = css("{own}:nth-of-type({i}).{kind}")
    if tab.count(bar) == 1 {
      found.push("{tab.attribute(bar, "x") else ""}+{tab.attribute(bar, "width") else ""}")
    }
  }

  found
}

test "the strip shows when hot water entered, and when each guest was too hot or too cold" {
  tab = open_replay(sample_sheet())
  expect [1, 2, 3].map(lane => tab.name_of(css(".lane:nth-of-type({lane})"))) == [
    "Hot water entered in beats 1 to 80",
    "Momo was too hot in beats 78 to 112, and too cold in beats 118 to 200",
    "Pip was too hot in beats 60 to 200, and too cold at no time",
  ]
  expect bars(tab, 1, "hot") == ["0+80"]
  expect bars(tab, 2, "hot") == ["77+35"] and bars(tab, 2, "cold") == ["117+83"]
  expect bars(tab, 3, "hot") == ["59+141"] and bars(tab, 3, "cold") == []
}

test "a press in a beat when no water enters is traced to the beat that poured it" {
  set_time_limit(2m)
  tab = open_game()
  start_cold(tab)
  wait(1s)
  tab.press("space")
  tab.set_frame_rate(4)
  wait(47s)
  expect tab.texts(css(".signed")) == ["Mr. Yuzu, happy 20% of the time"]
  expect tab.has_text(css(".ledger"), "Measures in: 2 hot and 128 cold.")
  tab.click("Watch this day")
  expect tab.name_of(css(".lane:first-of-type")) == "Hot water entered in beat 1, in beat 7"
  for (beat, source) in [
    (33, "Cold, poured at 0:44"),
    (34, "Hot, poured at 0:44"),
    (35, "Cold, poured at 0:43"),
  ] {
    go_to(tab, beat)
    expect sources(tab) == ["Yuzu {source}"]
  }
}

test "after a real drag, the slider still follows the keys and the replay" {
  set_time_limit(2m)
  tab = open_replay(sample_sheet())
  slider = tab.bounding_box("Beat")
  tab.point_at("Beat", 8.0, slider.height / 2.0)
  tab.pointer_down()
  tab.point_at("Beat", slider.width / 2.0, slider.height / 2.0)
  expect tab.is_visible("Beat 100 of 200")
  tab.pointer_up()
  tab.press("right")
  expect is_paused_at(tab, 101)
  tab.press("space")
  wait(875ms)
  expect tab.value("Beat") == "105"

  // The keys go on working when the button that has the focus is disabled.
  tab.press("end")
  tab.press("left")
  tab.press_in("Take over from here", "right")
  expect is_paused_at(tab, 200)
  tab.press("left")
  expect is_paused_at(tab, 199)

  // A new slider starts where practice took over.
  tab.press_in("Take over from here", "enter")
  wait(6s)
  tab.press_in("Back to the replay", "enter")
  expect is_paused_at(tab, 199) and tab.is_focused("Beat")
}
