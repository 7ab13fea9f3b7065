import test_tabs { BrowserTab, css, role, wait }
import ./helpers { Pointer, clock, go_to, lift, open_game, open_replay, pages_saved, put_down }
import ./sample_days { sample_page }

with test_tabs

// The name of the dialog that's open, if one is.
fn open_dialog(tab: BrowserTab) -> Text? {
  if tab.count(role(:dialog)) == 0 { none } else { tab.name_of(role(:dialog)) }
}

// Starts Monday with one quick press, and stops as the clock turns to 0:01.
fn play_to_the_last_second(tab: BrowserTab) {
  tab.set_frame_rate(4)
  tab.press("space")
  wait(43s)
  tab.set_frame_rate(8)
  while clock(tab) == "0:02" { wait(125ms) }
  expect clock(tab) == "0:01"
}

test "the book waits for a player who's still clicking or tapping" {
  set_time_limit(2m)
  pointer = each(Pointer.all)
  tab = open_game()
  play_to_the_last_second(tab)
  for click in 0..24 {
    put_down(tab, pointer, tab.bounding_box(css(".big")))
    lift(tab, pointer)
    wait(250ms)
    expect open_dialog(tab) is none
    if click >= 3 { expect clock(tab) == "0:00" }
  }

  wait(750ms)
  expect open_dialog(tab) is none
  wait(1s)
  expect tab.texts(css(".signed")) == ["Mr. Yuzu, happy 18% of the time"]
  expect not tab.is_visible("Previous page")
}

test "a button that's held doesn't delay the book, and letting go doesn't shut it" {
  set_time_limit(3m)
  pointer = each(Pointer.all)
  tab = open_game()
  if each(false, true) { tab.resize(360, 640) }
  play_to_the_last_second(tab)

  // It goes down either during the day, or just after it.
  if each(false, true) { wait(1500ms) } else { wait(750ms) }
  put_down(tab, pointer, tab.bounding_box(css(".big")))
  wait(1750ms)
  expect open_dialog(tab) == "Guest book"
  lift(tab, pointer)
  wait(1s)
  expect open_dialog(tab) == "Guest book" and clock(tab) == "0:00"
}

// Stops this long after the clock has turned to 0:00. The last beat's water moves for 250 ms more.
fn finish_monday(tab: BrowserTab, linger: Duration = 0s) {
  play_to_the_last_second(tab)
  while clock(tab) == "0:01" { wait(125ms) }
  wait(linger)
}

test "help that's opened just after closing time stays until it's shut, and then the book opens" {
  tab = open_game()
  finish_monday(tab, linger: each(500ms, 0s))
  tab.press("?")
  wait(5s)
  expect open_dialog(tab) == "How to play"
  if each(true, false) { tab.press("escape") } else { tab.click("Got it") }
  expect open_dialog(tab) == "Guest book" and tab.texts(css("dialog h2")) == ["Monday"]
}

test "a book that the player opens just after closing time, and shuts, stays shut" {
  tab = open_game()
  finish_monday(tab, linger: each(500ms, 0s))
  tab.press("g")
  expect tab.texts(css("dialog h2")) == ["Monday"]
  tab.press("escape")
  wait(5s)
  expect open_dialog(tab) is none and tab.texts(css(".big")) == ["Play again"]
}

type Deed = click | space | help | book | escape | look_away
type Gap = Int where 0 <= it <= 12  // In eighths of a second.
type Deeds = List<(Deed, Gap)> where 1 <= it.size <= 8

// The times are in milliseconds from 0:00.
test "whatever follows 0:00, the book opens once, when the player is ready" (deeds: Deeds) {
  set_time_limit(10m)
  tab = open_game()
  finish_monday(tab)
  var now = 0, last_click = 0, has_read = false, showing: Text? = none
  for (deed, gap) in deeds + [(Deed.escape, 12), (Deed.space, 12)] {
    match (deed, showing) {
      (:click, none) => if not has_read {
        tab.hover(css(".big"))
        tab.pointer_down()
        tab.pointer_up()
        last_click = now
      }
      (:space, _) => if not has_read { tab.press("space") }
      (:help, none) => {
        tab.press("?")
        showing = "How to play"
      }
      (:book, none) => {
        tab.press("g")
        (showing, has_read) = ("Guest book", true)
      }
      (:escape, _) => {
        tab.press("escape")
        showing = none
      }
      (:look_away, _) => {
        tab.hide()
        tab.show()
      }
      else => {}
    }

    for tick in 0..=gap {
      if tick > 0 {
        wait(125ms)
        now += 125
      }

      // The doors shut with the last beat's water, or sooner if nobody is watching it.
      if showing is none and not has_read and now >= last_click + 1200 {
        if now >= 250 + 1200 or open_dialog(tab) is not none {
          (showing, has_read) = ("Guest book", true)
        }
      }

      expect open_dialog(tab) == showing
      expect clock(tab) == "0:00" and pages_saved(tab) == 1
    }
  }

  expect has_read and tab.texts(css(".big")) == ["Play again"]
}

test "a finished day gets one page, whichever key is pressed as it ends" {
  keys = each("p", "p p", "p g escape", "p ? escape", "g escape", "? escape", "enter", "r")
  tab = open_game()
  play_to_the_last_second(tab)

  // That's the frame before 0:00, the last beat, closing time, and the frame before the book.
  wait(each(875ms, 1s, 1250ms, 2375ms))
  is_abandoned = keys == "r" and clock(tab) == "0:01"
  for key in keys.words() { tab.press(key) }
  if tab.is_visible("Carry on") { tab.click("Hot water") }
  wait(5s)
  expect pages_saved(tab) == Int(not is_abandoned)
}

test "a click that comes as the button turns to Closing time delays the book like any other" {
  set_time_limit(2m)
  pointer = each(Pointer.all)
  tab = open_game()
  finish_monday(tab, linger: 125ms)
  for pause in [250ms, 1150ms] {
    put_down(tab, pointer, tab.bounding_box(css(".big")))
    lift(tab, pointer)
    wait(pause)
    expect open_dialog(tab) is none
  }

  wait(100ms)
  expect open_dialog(tab) == "Guest book"
}

// Stops as the button turns to Closing time.
fn finish_practice() -> BrowserTab {
  tab = open_replay([sample_page()])
  go_to(tab, 199)
  tab.click("Take over from here")
  while not tab.is_visible("Closing time") { wait(125ms) }
  tab
}

test "the loose page waits for a late click, and once it's shut it stays shut" {
  tab = finish_practice()
  wait(1s)
  tab.hover(css(".big"))
  tab.pointer_down()
  tab.pointer_up()
  wait(1150ms)
  expect open_dialog(tab) is none
  wait(100ms)
  expect open_dialog(tab) == "Practice"
  tab.press("escape")
  wait(5s)
  expect open_dialog(tab) is none and tab.texts(css(".big")) == ["Practise again"]

  // The book's own button starts a real day.
  tab.press("g")
  tab.click("Play Tuesday again")
  expect clock(tab) == "0:50" and tab.is_visible("Your first press starts the day")
}

test "the loose page waits for the help, and for the book" {
  (key, name) = each(("?", "How to play"), ("g", "Guest book"))
  tab = finish_practice()
  tab.press(key)
  wait(5s)
  expect open_dialog(tab) == name
  tab.press("escape")
  expect open_dialog(tab) == "Practice" and pages_saved(tab) == 1
}

test "watching a day while the loose page waits abandons that page" {
  tab = finish_practice()
  tab.press("g")
  wait(5s)
  tab.click("Watch this day")
  wait(5s)
  expect open_dialog(tab) is none and tab.is_visible("Beat 0 of 200")
}
