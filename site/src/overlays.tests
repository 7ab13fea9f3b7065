import test_tabs { css, role, wait }
import ./helpers {
  Pointer, click_big_button, clock, lift, look_away, open_dialog, open_game, play_cold, press_at,
  put_down, sheets_saved,
}

with test_tabs

test "the book waits for a player who's still clicking or tapping" {
  set_time_limit(2m)
  pointer = each(Pointer.all)
  tab = open_game()
  play_cold(tab, until: :last_second)
  for click in 0..24 {
    press_at(tab, pointer, tab.bounding_box(css(".big")))
    wait(250ms)
    expect open_dialog(tab) is none
    if click >= 3 { expect clock(tab) == "0:00" }
  }

  wait(750ms)
  expect open_dialog(tab) is none
  wait(1s)
  expect tab.texts(css(".signed")) == ["Mr. Yuzu, happy 18% of the time"]
  expect not tab.is_visible("Previous page")
}

test "a button that's held doesn't delay the book, and letting go doesn't shut it" {
  set_time_limit(3m)
  pointer = each(Pointer.all)
  tab = open_game()
  if each(false, true) { tab.resize(360, 640) }
  play_cold(tab, until: :last_second)

  // It goes down either during the day, or just after it.
  if each(false, true) { wait(1500ms) } else { wait(750ms) }
  put_down(tab, pointer, tab.bounding_box(css(".big")))
  wait(1750ms)
  expect open_dialog(tab) == "Guest book"
  lift(tab, pointer)
  wait(1s)
  expect open_dialog(tab) == "Guest book" and clock(tab) == "0:00"
}

test "help that's opened just after closing time stays until it's shut, and then the book opens" {
  tab = open_game()
  play_cold(tab, until: :zero)
  wait(each(500ms, 0s))
  tab.press("?")
  wait(5s)
  expect open_dialog(tab) == "How to play"
  if each(true, false) { tab.press("escape") } else { tab.click("Got it") }
  expect open_dialog(tab) == "Guest book" and tab.texts(css("dialog h2")) == ["Monday"]
}

test "a book that the player opens just after closing time, and shuts, stays shut" {
  tab = open_game()
  play_cold(tab, until: :zero)
  wait(each(500ms, 0s))
  tab.press("g")
  expect tab.texts(css("dialog h2")) == ["Monday"]
  tab.press("escape")
  wait(5s)
  expect open_dialog(tab) is none and tab.texts(css(".big")) == ["Play again"]
}

type Deed = click | space | help | book | escape | look_away
type Gap = Int where 0 <= it <= 12  // In eighths of a second.
type Deeds = List<(Deed, Gap)> where 1 <= it.size <= 8

// The times are in milliseconds from 0:00.
test "whatever follows 0:00, the book opens once, when the player is ready" (deeds: Deeds) {
  set_time_limit(10m)
  tab = open_game()
  play_cold(tab, until: :zero)
  var now = 0, last_click = 0, has_read = false, showing: Text? = none
  for (deed, gap) in deeds + [(Deed.escape, 12), (Deed.space, 12)] {
    match (deed, showing) {
      (:click, none) => if not has_read {
        click_big_button(tab)
        last_click = now
      }
      (:space, _) => if not has_read { tab.press("space") }
      (:help, none) => {
        tab.press("?")
        showing = "How to play"
      }
      (:book, none) => {
        tab.press("g")
        (showing, has_read) = ("Guest book", true)
      }
      (:escape, _) => {
        tab.press("escape")
        showing = none
      }
      (:look_away, _) => look_away(tab)
      else => {}
    }

    for tick in 0..=gap {
      if tick > 0 {
        wait(125ms)
        now += 125
      }

      // The doors shut with the last beat's water, or sooner if nobody is watching it.
      if showing is none and not has_read and now >= last_click + 1200 {
        if now >= 250 + 1200 or open_dialog(tab) is not none {
          (showing, has_read) = ("Guest book", true)
        }
      }

      expect open_dialog(tab) == showing
      expect clock(tab) == "0:00" and sheets_saved(tab) == 1
    }
  }

  expect has_read and tab.texts(css(".big")) == ["Play again"]
}

test "a click that comes as the button turns to Closing time delays the book like any other" {
  set_time_limit(2m)
  pointer = each(Pointer.all)
  tab = open_game()
  play_cold(tab, until: :zero)
  wait(125ms)
  for pause in [250ms, 1150ms] {
    press_at(tab, pointer, tab.bounding_box(css(".big")))
    wait(pause)
    expect open_dialog(tab) is none
  }

  wait(100ms)
  expect open_dialog(tab) == "Guest book"
}

test "a player who's still pressing at closing time doesn't shut the book or start another day" {
  tab = open_game()
  play_cold(tab, until: :last_second)
  tab.focus("Start again")
  wait(375ms)
  for _ in 0..16 {
    tab.press("space")
    wait(250ms)
  }

  expect tab.is_visible(role(:dialog)) and clock(tab) == "0:00"
}
