import test_tabs { BrowserTab, css, wait }
import ./helpers { open_game, start }

with test_tabs

fn hand_height(tab: BrowserTab) -> F64 {
  (tab.attribute(css(".hand"), "cy") else "").to_float() else panic("the hand is nowhere")
}

test "Mr. Yuzu reaches for his tap at eight seconds, and lets go at twelve" {
  tab = open_game()
  start(tab)
  wait(6s)
  expect hand_height(tab) == 80.0
  wait(1s)
  expect 8.0 < hand_height(tab) < 80.0 and tab.count(css(".tap.is-open")) == 0
  wait(1s)
  expect hand_height(tab) == 8.0 and tab.count(css(".tap.is-open")) == 1
  wait(3750ms)
  expect hand_height(tab) == 8.0 and tab.count(css(".tap.is-open")) == 1
  wait(750ms)
  expect hand_height(tab) == 80.0 and tab.count(css(".tap.is-open")) == 0
}

test "the tap runs with the water that was poured earlier, and not with what's poured now" {
  tab = open_game()
  start(tab)
  wait(7s)
  tab.key_up("space")
  expect tab.texts(css(".dial")) == ["40°"] and tab.count(css(".outcry")) == 0
  wait(3s)
  expect tab.count(css(".stream.hot")) == 1

  // Nine hot measures take the tub from 40 degrees to 46, which is one too many for him.
  expect tab.texts(css(".dial")) == ["46°"] and tab.texts(css(".outcry")) == ["Phew."]
  wait(1500ms)
  expect tab.count(css(".stream.cold")) == 1
}

test "only the tap that's open runs, and only its bather's dial changes" {
  tab = open_game(day: :wednesday)
  start(tab)
  wait(5s)
  expect tab.count(css(".stream")) == 1 and tab.count(css("[data-guest=capybara] .stream.hot")) == 1
  expect tab.texts(css(".dial")) == ["46°", "27°", "18°"]
}

test "each tap is level with the slot that it draws from, in a wide window and a tall one" {
  tab = open_game()
  (wheels, collars) = (css(".tap circle.brass"), css(".collar"))
  for i, wheel in tab.bounding_boxes(wheels) {
    collar = tab.bounding_boxes(collars)[i]
    expect collar.x < wheel.x + wheel.width / 2.0 < collar.x + collar.width
  }

  tab.resize(390, 800)
  for i, wheel in tab.bounding_boxes(wheels) {
    collar = tab.bounding_boxes(collars)[i]
    expect collar.y < wheel.y + wheel.height / 2.0 < collar.y + collar.height
  }
}

test "a bather says which way the tub is wrong, and how badly" {
  (is_hot, expected) = each((true, "Phew. Yeowch!"), (false, "Brr. F-f-freezing!"))
  tab = open_game()
  start(tab)
  if not is_hot { tab.key_up("space") }
  var cries = List<Text>()
  for _ in 0..40 {
    wait(500ms)
    for cry in tab.texts(css(".outcry")) {
      if not cries.has(cry) { cries.push(cry) }
    }
  }

  expect cries.join(" ") == expected
}

test "a hot tub steams, and a cold one has ice" {
  tab = open_game(day: :sunday)
  for guest in ["monkey", "cat", "capybara", "penguin", "walrus"] {
    expect tab.count(css("[data-guest={guest}] .steam"))
      == Int(guest is "monkey" | "cat" | "capybara")
    expect tab.count(css("[data-guest={guest}] .ice")) == Int(guest == "penguin")
  }
}
