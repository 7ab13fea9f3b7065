import test_tabs { BrowserTab, css, wait }
import ./helpers { go_to, open_game, open_replay, start }
import ./sample_days { sheet_after_holding }

with test_tabs

// How many marks there are for Mr. Yuzu at a slot, where -1 is the next measure to be poured.
fn marks_at(tab: BrowserTab, slot: Int) -> Int {
  tab.count(css(`.tag[transform="translate(` + "{slot * 24 + 12}" + ` 0)"] [data-guest=capybara]`))
}

test "the rail shows Mr. Yuzu's stretch coming, and follows it down the pipe" {
  tab = open_game()
  expect [-4, -3, -2, -1, 0].map(slot => marks_at(tab, slot)) == [1, 1, 0, 0, 0]
  expect tab.count(css(".gauge.is-next")) == 0
  start(tab)
  wait(3875ms)
  expect [-1, 0, 5, 6].map(slot => marks_at(tab, slot)) == [1, 1, 1, 0]
  expect tab.count(css(".gauge.is-next")) == 1
}

test "the slate shows where the tub is heading, before the water gets there" {
  tab = open_game()
  expect tab.texts(css(".degrees")) == ["40°"]
  start(tab)

  // Eleven of his measures are in the pipe by now, all hot, and he has had none of them.
  wait(6s)
  expect tab.texts(css(".degrees")) == ["47°"] and tab.texts(css(".dial")) == ["40°"]
  tab.key_up("space")
  wait(4500ms)
  expect tab.texts(css(".dial")) == ["47°"]
}

test "a gauge fades once the last of its water has been poured" {
  tab = open_game()
  start(tab)
  wait(39s)
  expect tab.count(css(".gauge.is-served")) == 0
  wait(2s)
  expect tab.count(css(".gauge.is-served")) == 1
}

test "each gauge fades by its own bather's water" {
  tab = open_game(day: :tuesday)
  start(tab)

  // Pip is at the far end, so the last of his water is poured well before Momo's.
  wait(38s)
  expect tab.attribute(css(".gauge.is-served"), "data-guest") == "penguin"
}

test "on a busy day, each mark and each gauge belongs to the right guest" {
  tab = open_game(day: :tuesday)

  // The rail has all of Pip's first two turns, which take 12 measures each.
  expect tab.count(css(".tag [data-guest=penguin]")) == 24
  expect tab.count(css(".tag [data-guest=monkey]")) == 1
  expect tab.attribute(css(".gauge.is-next"), "data-guest") == "penguin"
  start(tab)
  wait(6s)
  expect tab.attribute(css(".gauge.is-next"), "data-guest") == "monkey"

  // Momo is heading for three and a half degrees over her favorite, and Pip is off the scale.
  expect tab.texts(css(".degrees")) == ["50°", "24°"]
  expect needle(tab, "penguin") == 42.0 and 13.8 < needle(tab, "monkey") < 14.0
}

// How far right of the middle a needle is, where a degree is 4.
fn needle(tab: BrowserTab, guest: Str) -> F64 {
  style = tab.attribute(css(".gauge[data-guest={guest}] .needle"), "style") else ""
  (pixels, _) = (style.strip_prefix("translate: ") else "").cut('p')
  pixels.to_float() else panic("the needle's style is {style}")
}

// Which of Thursday's guests have the middle of a face in the yellow frame, once for each face.
fn framed(tab: BrowserTab) -> List<Text> {
  frame = tab.bounding_box(css(".gate"))
  var found = List<Text>()
  for guest in ["penguin", "monkey", "frog"] {
    faces = css(".tag [data-guest={guest}]")
    if tab.count(faces) == 0 { continue }
    for face in tab.bounding_boxes(faces) {
      (x, y) = (face.x + face.width / 2.0, face.y + face.height / 2.0)
      if frame.x < x < frame.x + frame.width and frame.y < y < frame.y + frame.height {
        found.push(guest)
      }
    }
  }

  found
}

test "the yellow frame holds both faces when two measures will enter together, and otherwise one" {
  set_time_limit(2m)
  tab = open_replay(sheet_after_holding(:thursday, 30))
  if each(false, true) { tab.resize(360, 640) }
  go_to(tab, 52)
  expect framed(tab) == ["penguin", "frog"]

  // No water enters in the beat before, while the two faces are still sliding in.
  frame = tab.bounding_box(css(".gate"))
  go_to(tab, 51)
  expect tab.bounding_box(css(".gate")) == frame
  go_to(tab, 48)
  expect framed(tab).size == 1
}

test "a pull redraws the rail and the slate at once" {
  tab = open_game(day: :tuesday)
  start(tab)
  wait(4750ms)
  tab.key_up("space")
  wait(4s)
  (faces, heading) = (tab.count(css(".tag .face")), tab.texts(css(".degrees")))
  tab.press("f")
  expect tab.count(css(".tag .face")) < faces and tab.texts(css(".degrees")) != heading
}

test "during a pull, the yellow frame has room for the extra measure" {
  tab = open_replay(sheet_after_holding(:thursday, 64, pulled_at: 52))
  for (beat, measures) in [(53, 3), (59, 3), (60, 2), (63, 2), (64, 1)] {
    go_to(tab, beat)
    expect (tab.attribute(css(".gate"), "d") else "").contains("h{measures * 24 + 6}V")
  }
}

test "before a dry beat, the yellow frame has all of the next water, and the slate just its first" {
  tab = open_replay(sheet_after_holding(:thursday, 30))
  for (beat, measures, lit) in [(50, 1, "frog"), (51, 2, "penguin"), (52, 2, "penguin frog")] {
    go_to(tab, beat)
    expect (tab.attribute(css(".gate"), "d") else "").contains("h{measures * 24 + 6}V")
    for guest in ["penguin", "monkey", "frog"] {
      expect tab.count(css(".gauge.is-next[data-guest={guest}]")) == Int(lit.contains(guest))
    }
  }
}

test "on Monday, the slate says what to do" {
  tab = open_game()
  expect tab.has_text(css(".lesson"), "will be Yuzu's")
  start(tab)
  wait(2s)
  expect tab.has_text(css(".lesson"), "This water is his!")
  wait(40s)
  expect tab.has_text(css(".lesson"), "That's all he'll get.")
  tab.click("Tuesday, 0 of 3 ducks")
  expect tab.count(css(".lesson")) == 0
}
