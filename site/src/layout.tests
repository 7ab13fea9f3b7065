// How the whole page fits windows of every size.
import test_tabs { BoundingBox, BrowserTab, css, open_tab, role, wait }
import ./helpers {
  Pointer, book_of, clock, expect_a_clear_picture, go_to, hot_measures, is_held, is_inside,
  is_paused_at, number, open_game, open_on, open_replay, put_book, start, window,
}
import ./sample_days { sheet_after_holding }
import ./week { Day }

with test_tabs

test "the whole game fits the window, however it's held" {
  set_time_limit(2m)
  (width, height) = each((390, 800), (360, 640), (844, 390), (768, 1024), (1024, 700), (1920, 1080))
  tab = open_game()
  tab.resize(width, height)
  expect not tab.overflows_horizontally(css("html"))
  stage = tab.bounding_box(css(".stage svg"))
  expect (stage.height > stage.width) == (height > width)
  for box in tab.bounding_boxes(css("button")) {
    expect box.y >= 0.0 and box.y + box.height <= F64(height) and not box.overlaps(stage)
  }
}

test "the first screen's button is all in view on a small phone that's on its side" {
  tab = open_tab("/")
  tab.resize(640, 360)
  box = tab.bounding_box("Take over on Monday")
  expect box.y + box.height <= 360.0
}

test "from the smallest phone up, no button or note is out of the window" {
  set_time_limit(3m)
  tab = open_tab("/")
  tab.set_frame_rate(1)

  // These two have the longest notes.
  if each(false, true) { tab.click("Saturday, 0 of 3 ducks") }
  for width in [320, 480, 568, 640, 740, 820, 1140] {
    for height in [320, 375, 480, 560, 800] {
      if max(width, height) < 480 { continue }
      tab.resize(width, height)
      for box in tab.bounding_boxes(css("button, .note")) {
        expect box.x >= 0.0 and box.x + box.width <= F64(width)
        expect box.y >= 0.0 and box.y + box.height <= F64(height)
      }
    }
  }
}

test "turning the phone turns the pipe, and the day goes on" {
  tab = open_game()
  start(tab)
  wait(1s)
  expect tab.attribute(css(".stage svg"), "viewBox") == "0 0 1200 520"
  tab.resize(390, 800)
  wait(1s)
  expect tab.attribute(css(".stage svg"), "viewBox") == "0 0 600 1250"
  expect clock(tab) == "0:43" and hot_measures(tab) == 5
}

test "on an upright phone, each day's note hides nothing, and gives its room back in play" {
  set_time_limit(2m)

  // The last two are the least room that the picture may have in play.
  (width, height, across, down) = each((360, 640, 294.0, 484.0), (390, 800, 324.0, 631.0))
  tab = open_tab("/")
  tab.set_frame_rate(1)
  tab.resize(width, height)
  for day in Day.all {
    tab.click("{day.title}, 0 of 3 ducks")
    note = tab.bounding_box(css(".note"))
    expect tab.texts(css(".note p")) == [day.note] and is_inside(note, window(width, height))
    for part in tab.bounding_boxes(css(".tub-card, .station, .water, .slate")) {
      expect not part.overlaps(note)
    }

    if day == :sunday {
      expect tab.texts(css("[data-guest=capybara] .status")) == ["Tap opens in 15 s"]
    }

    button = tab.bounding_box("Hot water")
    tab.press("space")
    picture = tab.bounding_box(css(".stage svg"))
    expect picture.width >= across and picture.height >= down
    expect tab.bounding_box("Hot water") == button
  }
}

// This leaves out the picture, which the first screen's note may lie over.
fn expect_a_clear_note(tab: BrowserTab, width: Int, height: Int) {
  note = tab.bounding_box(css(".note"))
  expect is_inside(note, window(width, height))
  expect is_inside(tab.bounding_box(css(".note p")), note)
  expect not tab.overflows_horizontally(css(".note, .note p"))
  for other in tab.bounding_boxes(css("h1, button, .clock")) { expect not other.overlaps(note) }
}

test "in any window, a day's note is all in view, and lies over nothing" {
  set_time_limit(3m)
  width = each(360, 280, 320, 480, 568, 640, 810, 1140, 1920)
  tab = open_tab("/")
  tab.set_frame_rate(1)

  // These have the shortest note and the longest.
  day = each(Day.sunday, Day.saturday)
  for height in [320, 375, 480, 520, 640, 820, 1200] {
    tab.resize(width, height)
    tab.click("{day.title}, 0 of 3 ducks")
    expect_a_clear_note(tab, width, height)
    expect not tab.bounding_box(css(".stage svg")).overlaps(tab.bounding_box(css(".note")))

    // The first press moves no control, and never shrinks the picture.
    controls = tab.bounding_boxes(css("button"))
    picture = tab.bounding_box(css(".stage svg"))
    tab.press("space")
    expect tab.bounding_boxes(css("button")) == controls
    expect is_inside(picture, tab.bounding_box(css(".stage svg")))
  }
}

test "on a short phone, the first screen's note leaves the way to the help clear" {
  (width, height) = each((375, 553), (360, 560), (320, 568), (360, 640))
  tab = open_on(:finger, width, height)
  expect tab.texts(css(".note h2")) == ["One pipe. One button."] and tab.count(css("button")) == 15
  expect_a_clear_note(tab, width, height)
  tab.tap("How to play")
  expect tab.name_of(role(:dialog)) == "How to play"
}

// A touch screen has larger text and buttons.
test "in any window, by mouse or by touch, no note lies over a button" {
  set_time_limit(5m)
  pointer = each(Pointer.all)
  width = each(320, 280, 375, 480, 568, 810, 1140)
  tab = open_on(pointer, width, 640)
  tab.set_frame_rate(1)
  heights = [320, 390, 480, 545, 600, 680, 1000].filter(height => max(width, height) >= 480)

  // The first screen's note comes first, and then each day's.
  for days_chosen in 0..=7 {
    if days_chosen > 0 { tab.click(css("nav button:nth-child({days_chosen})")) }
    for height in heights {
      tab.resize(width, height)
      expect_a_clear_note(tab, width, height)
    }
  }
}

// Lines are whole pixels high. Text of 10 pixels takes 11, and text of 9 takes 10.
fn lowest_card_line(tab: BrowserTab) -> F64 {
  tab.bounding_boxes(css(".tub-card text")).map(box => box.height.round()).min()
    else panic("there's no card")
}

test "on a phone, a Sunday can be watched, traced and taken over by touch alone" {
  set_time_limit(3m)
  (width, height) = each((360, 640), (390, 800))
  tab = open_on(:finger, width, height)
  put_book(tab, book_of([sheet_after_holding(:sunday, 120)]))
  tab.tap("Sunday, 0 of 3 ducks")
  tab.tap("Hot water")
  ordinary = tab.bounding_box(css(".stage svg"))
  tab.tap("Guest book")
  tab.tap("Watch this day")
  for guest in ["walrus", "monkey", "cat", "penguin", "capybara"] {
    slider = tab.bounding_box("Beat")
    tab.finger_down("Beat", 8.0, slider.height / 2.0)
    tab.finger_move("Beat", slider.width / 2.0, slider.height / 2.0)
    tab.finger_up()
    expect is_paused_at(tab, 160)
    expect_a_clear_picture(tab, width, height)
    source = css(".source[data-guest={guest}]")
    said = tab.texts(source)[0]
    tab.tap(source)
    beat = number(tab.value("Beat"))
    expect beat < 160
      and said.ends_with("poured at {clock(tab)}")
      and tab.is_visible("Beat {beat} of 320")
  }

  // A finger that comes straight down again holds the button.
  tab.tap("Take over from here")
  tab.finger_down("Hot water", 170.0, 25.0)
  for _ in 0..2 {
    expect tab.bounding_box(css(".stage svg")) == ordinary and is_held(tab)
    expect_a_clear_picture(tab, width, height)
    expect lowest_card_line(tab) >= 11.0
    wait(4s)
  }
}

test "on the smallest phones, the chain's button has room, and leaves the big one its words" {
  set_time_limit(2m)
  tab = open_tab("/")
  tab.set_frame_rate(1)
  tab.click("Saturday, 0 of 3 ducks")
  for (width, height) in [(320, 480), (320, 545), (480, 320), (568, 320)] {
    tab.resize(width, height)
    expect_a_clear_picture(tab, width, height)
    for words in tab.bounding_boxes(css(".big strong, .big small")) {
      expect is_inside(words, tab.bounding_box("Hot water"))
    }
  }
}

test "in any window from a phone's up, a replay covers nothing, and practice has the whole picture" {
  set_time_limit(3m)
  tab = open_replay(sheet_after_holding(:sunday, 120))
  tab.set_frame_rate(1)
  sizes = [
    (360, 560), (360, 600), (360, 640), (640, 360), (844, 390), (768, 1024), (1024, 700),
    (1920, 1080),
  ]
  go_to(tab, 160)
  for (width, height) in sizes {
    tab.resize(width, height)
    expect_a_clear_picture(tab, width, height)
  }

  tab.click("Take over from here")
  for (width, height) in sizes {
    tab.press("r")
    tab.resize(width, height)
    expect_a_clear_picture(tab, width, height)
  }

  in_practice = pictures(tab, sizes)
  tab.click("Sunday, 0 of 3 ducks")
  tab.press("space")
  expect pictures(tab, sizes) == in_practice
}

fn pictures(tab: BrowserTab, sizes: [(Int, Int)]) -> List<BoundingBox> {
  sizes.map(((width, height)) => {
    tab.resize(width, height)
    tab.bounding_box(css(".stage svg"))
  })
}
