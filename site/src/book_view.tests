import random
import test_tabs { BoundingBox, BrowserTab, css, role, wait }
import ./helpers {
  Pointer, book_of, clock, is_inside, number, open_book_at, open_game, open_on, play_cold, press_at,
  put_book, take_over_at, window,
}
import ./sample_days { cold_monday_sheet, middling_sheet, sheet_after_holding }
import ./week { Day }

with test_tabs

test "at closing time the book opens, with what the guest thought and where the water went" {
  tab = open_game()
  play_cold(tab)
  expect tab.texts(css("dialog h2")) == ["Monday"]
  expect tab.name_of(css("dialog .ducks")) == "0 of 3 ducks"
  expect tab.texts(css(".advice")) == ["For a duck, keep every guest happy 60% of the time."]
  expect tab.texts(css("blockquote")) == ["If I wanted a river, I have one at home."]

  // He was happy for 34 beats of the 180.
  expect tab.texts(css(".signed")) == ["Mr. Yuzu, happy 18% of the time"]
  expect tab.texts(css(".ledger"))
    == ["Measures in: 1 hot and 129 cold. Measures out: 80 to the tubs and 50 to the fern."]

  // The chart runs from 53 degrees at the top. His band is 37 to 45, and the tub starts at 41.
  expect tab.name_of(css(".chart")) == "Read once a second, the tub ranged from 7° to 41°"
  expect tab.attribute(css(".chart .band"), "y") == "7.5"
  expect tab.attribute(css(".chart .band"), "height") == "9"
  points = tab.attribute(css("polyline"), "points") else ""
  expect points.starts_with("0,12 ") and points.ends_with(" 44,46")
}

test "a middling day says what the next duck takes" {
  tab = open_book_at(middling_sheet)
  expect tab.name_of(css("dialog .ducks")) == "1 of 3 ducks"
  expect tab.texts(css(".advice")) == ["For another duck, keep every guest happy 80% of the time."]
  expect tab.texts(css("blockquote")) == ["Lukewarm on average is not the same as lukewarm."]
}

fn press_and_read_page_number(tab: BrowserTab, pointer: Pointer, place: BoundingBox) -> Int {
  press_at(tab, pointer, place)
  expect tab.is_visible(role(:dialog, "Guest book"))
  number(tab.texts(css("dialog [aria-current=page]"))[0])
}

test "pressing again where an arrow was turns another page, or does nothing" {
  set_time_limit(10m)
  (pointer, width, height) =
    each((Pointer.mouse, 1280, 800), (Pointer.finger, 360, 640), (Pointer.finger, 390, 800))
  tab = open_on(pointer, width, height)
  tab.click("Sound")
  for day in [Day.monday, Day.monday, Day.tuesday] {
    tab.press("escape")
    tab.click("{day.title}, 0 of 3 ducks")
    play_cold(tab)
  }

  (previous, next) = (tab.bounding_box("Previous page"), tab.bounding_box("Next page"))
  for (place, pages) in [(previous, [2, 1, 1]), (next, [2, 3, 3])] {
    for page in pages {
      expect press_and_read_page_number(tab, pointer, place) == page
      wait(1s)
    }
  }

  expect tab.texts(css("dialog h2")) == ["Tuesday"] and clock(tab) == "0:00"
}

test "a full book can be leafed through from two places, and its longest page can be read" {
  set_time_limit(10m)
  (pointer, width, height) =
    each((Pointer.mouse, 1280, 800), (Pointer.finger, 360, 640), (Pointer.finger, 800, 390))
  week = Day.all.map(day => sheet_after_holding(day, 80))
  var sheets = List.filled_by(50, i => week[(i + 6) % 7])
  sheets[20].pours = none
  tab = open_on(pointer, width, height)
  put_book(tab, book_of(sheets))
  tab.click("Guest book")
  (previous, next) = (tab.bounding_box("Previous page"), tab.bounding_box("Next page"))
  expect is_inside(previous, window(width, height)) and is_inside(next, window(width, height))
  for page in reverse 1..=49 {
    expect press_and_read_page_number(tab, pointer, previous) == page
  }

  for page in 2..=50 {
    expect press_and_read_page_number(tab, pointer, next) == page
  }

  // A hover scrolls to its target, and fails if something else lies there.
  for line in 1..=5 { tab.hover(css("dialog li:nth-child({line}) .signed")) }
  tab.hover(css(".ledger"))
  tab.click("Watch this day")
  expect tab.texts(css("h1")) == ["Replay Sunday"]
}

// It draws from a few seeds, since each run takes seconds in Chromium.
test "in any book and any window, the arrows are in view and never move" {
  set_time_limit(10m)
  seed = each(0..24)
  var rng = random.new(u64(seed))
  pointer = Pointer.all[seed % 2]
  (width, height) = match rng.below(4) {
    0 => (800, 390)
    1 => (360, 640)
    2 => (360 + rng.below(300), 640 + rng.below(300))
    else => (360 + rng.below(1640), 640 + rng.below(760))
  }

  monday = cold_monday_sheet()
  written = List.filled_by(rng.below(10), _ => {
    sheet = sheet_after_holding(Day.all[rng.below(7)], 80)
    match rng.below(5) {
      0 => Sheet { ..sheet, pours: none }
      1 => Sheet { ..sheet, entries: [] }  // This makes the book wet.
      else => sheet
    }
  })

  sheets = [sheet_after_holding(:sunday, 1)] + written + [monday]
  tab = open_on(pointer, width, height)
  put_book(tab, book_of(sheets))
  tab.click("Guest book")

  // After closing time, the book also has buttons that start a day.
  if rng.below(2) == 0 {
    tab.click("Watch this day")
    take_over_at(tab, 179)
    wait(6s)
    for key in ["escape", "g"] { tab.press(key) }
    expect tab.is_visible("On to Tuesday")
  }

  (previous, next) = (tab.bounding_box("Previous page"), tab.bounding_box("Next page"))
  expect is_inside(previous, window(width, height)) and is_inside(next, window(width, height))
  last = sheets.count(sheet => sheet.is_sound())
  expect press_and_read_page_number(tab, pointer, next) == last
  for page in reverse 0..last {
    expect press_and_read_page_number(tab, pointer, previous) == max(page, 1)

    // A new page is shown from its top, however far the last one was scrolled.
    if page > 0 {
      expect is_inside(tab.bounding_box("Close"), tab.bounding_box(css("dialog")))
    }

    tab.scroll_by(css(".advice"), 0.0, 2000.0)
    expect (tab.bounding_box("Previous page"), tab.bounding_box("Next page")) == (previous, next)
  }
}
