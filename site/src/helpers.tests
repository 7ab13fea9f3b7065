import json
import test_tabs {
  BoundingBox, BrowserTab, TabStorageArea, css, open_blank_tab, open_tab, role, wait,
}
import ./attendant
import ./forecast { Route }
import ./guest_book { Award, Book, Sheet }
import ./plain_day { Touch }
import ./water { Heat }
import ./week { Day }

// A tab that's ready to play a day. It has few frames and no sound, so that a day passes quickly.
pub fn open_game(day: Day = :monday) -> BrowserTab {
  tab = open_tab("/")
  tab.set_frame_rate(8)
  if tab.attribute("Sound", "aria-pressed") == "true" { tab.click("Sound") }
  tab.click("{day.title}, 0 of 3 ducks")
  tab
}

// Starts the day with Space held, and stops halfway through its first beat. From there, each wait
// of a quarter of a second plays exactly one more.
pub fn start(tab: BrowserTab) {
  tab.key_down("space")
  wait(125ms)
}

// Starts the day with one quick press, and stops where `start` does.
pub fn start_cold(tab: BrowserTab) {
  start(tab)
  tab.key_up("space")
}

pub fn touch_space(tab: BrowserTab, touch: Touch, was_held: Bool) {
  if touch == :hold and not was_held { tab.key_down("space") }
  if touch != :hold and was_held { tab.key_up("space") }
  if touch == :tap { tab.press("space") }
}

pub type Stop = last_second | zero | open_book

// Plays the day that's been set up with one quick press, and none after it. It stops as the clock
// turns to 0:01 or to 0:00, or once the book has opened. The last beat's water moves for 250 ms
// after 0:00.
pub fn play_cold(tab: BrowserTab, until: Stop = :open_book) {
  (minutes, seconds) = clock(tab).cut(':')
  left = 60 * number(minutes) + number(seconds else "")
  tab.press("space")
  hurry(tab, 1s * (left - 2))
  while clock(tab) == "0:02" { wait(125ms) }
  expect clock(tab) == "0:01"
  if until == :last_second { return }
  while clock(tab) == "0:01" { wait(125ms) }
  if until == :open_book { wait(2s) }
}

pub fn number(text: Str) -> Int { text.to_int() else panic("{text} isn't a number") }

pub fn hot_measures(tab: BrowserTab) -> Int { tab.count(css(".water .measure.hot")) }

pub fn is_held(tab: BrowserTab) -> Bool { tab.attribute("Hot water", "aria-pressed") == "true" }

// Plays a day that's ready to start, by pressing Space as the attendant would, until the book
// opens.
pub fn play_like_the_attendant(tab: BrowserTab, day: Day, pulled_at: Int? = none) {
  var route = Route(day)
  var now = day.shift(), feed = Heat.hot
  start(tab)
  while now.beat < day.beats() {
    now.step(feed)
    if pulled_at == now.beat {
      tab.press("f")
      now.pull()
      route = Route(day, pulled_at: now.beat)
    }

    next = attendant.choose(now, route, day.beats(), feed)
    if next != feed {
      if next == :hot { tab.key_down("space") } else { tab.key_up("space") }
    }

    feed = next
    wait(250ms)
  }

  if feed == :hot { tab.key_up("space") }
  wait(2s)
}

pub fn book_of(sheets: [Sheet], awards: [Award] = []) -> Text {
  json.encode(Book { sheets, awards })
}

// This version keeps its book in :unsent, and the earlier one kept it in :local. A tab that hears
// of it takes it for another tab's save.
pub fn put_book(tab: BrowserTab, text: Str, area: TabStorageArea = :unsent, is_heard: Bool = true) {
  tab.store(area, "guest-book", text, is_heard: is_heard)
}

pub fn saved_book(tab: BrowserTab) -> Text? { tab.stored(:unsent, "guest-book") }

pub fn sheets_saved(tab: BrowserTab) -> Int {
  json.decode<Book>(saved_book(tab) else return 0).sheets.size
}

// A tab whose book has just this page, and lies open.
pub fn open_book_at(sheet: Sheet) -> BrowserTab {
  tab = open_game()
  put_book(tab, book_of([sheet]))
  tab.click("Guest book")
  tab
}

// Turns back through the open book and shuts it. Gives each page's count of hot measures, and
// whether it said that it got wet, which it has to on every page or none.
pub fn read_book(tab: BrowserTab) -> (List<Int>, Bool) {
  wet = "Part of this book got wet, and couldn't be read."
  is_wet = tab.is_visible(wet)
  var counts = List<Int>()
  while tab.texts(css(".ledger")) is [ledger] {
    expect tab.is_visible(wet) == is_wet
    counts.insert(0, number(ledger.words().list()[2]))
    if not tab.is_visible("Previous page") or tab.is_disabled("Previous page") { break }
    tab.click("Previous page")
  }

  tab.click("Close")
  (counts, is_wet)
}

pub fn open_and_read_book(tab: BrowserTab) -> (List<Int>, Bool) {
  tab.click("Guest book")
  read_book(tab)
}

// A tab that's at the start of this page's replay.
pub fn open_replay(sheet: Sheet) -> BrowserTab {
  tab = open_book_at(sheet)
  tab.click("Watch this day")
  tab
}

pub fn go_to(tab: BrowserTab, beat: Int) { tab.type("Beat", "{beat}") }

pub fn take_over_at(tab: BrowserTab, beat: Int) {
  go_to(tab, beat)
  tab.click("Take over from here")
}

pub fn is_paused_at(tab: BrowserTab, beat: Int) -> Bool {
  wait(1s)
  tab.value("Beat") == "{beat}" and tab.is_visible("Play")
}

pub fn clock(tab: BrowserTab) -> Text {
  [shown] = tab.texts(role(:timer)) else panic("there's just one clock")
  shown
}

pub fn big_button(tab: BrowserTab) -> Text { tab.texts(css(".big strong"))[0] }

// The name of the dialog that's open, if one is.
pub fn open_dialog(tab: BrowserTab) -> Text? {
  if tab.count(role(:dialog)) == 0 { none } else { tab.name_of(role(:dialog)) }
}

pub fn look_away(tab: BrowserTab) {
  tab.hide()
  tab.show()
}

pub type Break = no_break | by_key | by_toolbar | for_a_dialog | for_another_tab

pub fn take_a_break(tab: BrowserTab, rest: Break) {
  match rest {
    :no_break => return
    :by_key => tab.press("p")
    :by_toolbar => tab.click("Pause")
    :for_a_dialog => for key in ["g", "escape"] { tab.press(key) }
    :for_another_tab => look_away(tab)
  }

  wait(1s)
  tab.press("p")
}

// Waits with as few frames as a day can keep time with.
pub fn hurry(tab: BrowserTab, time: Duration) {
  tab.set_frame_rate(4)
  wait(time)
  tab.set_frame_rate(8)
}

pub fn is_inside(inner: BoundingBox, outer: BoundingBox) -> Bool {
  inner.x >= outer.x
    and inner.x + inner.width <= outer.x + outer.width
    and inner.y >= outer.y
    and inner.y + inner.height <= outer.y + outer.height
}

pub fn window(width: Int, height: Int) -> BoundingBox {
  BoundingBox { x: 0.0, y: 0.0, width: F64(width), height: F64(height) }
}

pub type Pointer = mouse | finger

// The first screen, on a device that has this pointer. It has as few frames as a day can keep time
// with.
pub fn open_on(pointer: Pointer, width: Int, height: Int) -> BrowserTab {
  tab = open_blank_tab()
  if pointer == :finger { tab.add_touch_screen() }
  tab.resize(width, height)
  tab.visit("/")
  tab.set_frame_rate(4)
  tab
}

// A player aims at the middle of a place in the window, whatever is there by then.
pub fn put_down(tab: BrowserTab, pointer: Pointer, place: BoundingBox) {
  target = css(if tab.count(role(:dialog)) > 0 { "dialog" } else { "main" })
  frame = tab.bounding_box(target)
  (x, y) = (place.x + place.width / 2.0 - frame.x, place.y + place.height / 2.0 - frame.y)
  if pointer == :finger { return tab.finger_down(target, x, y) }
  tab.point_at(target, x, y)
  tab.pointer_down()
}

pub fn lift(tab: BrowserTab, pointer: Pointer) {
  if pointer == :finger { tab.finger_up() } else { tab.pointer_up() }
}

pub fn press_at(tab: BrowserTab, pointer: Pointer, place: BoundingBox) {
  put_down(tab, pointer, place)
  lift(tab, pointer)
}

pub fn expect_a_clear_picture(tab: BrowserTab, width: Int, height: Int) {
  picture = tab.bounding_box(css(".stage svg"))
  parts = tab.bounding_boxes(css("button, input, .lane, .clock, h1"))
  for i, part in parts {
    expect is_inside(part, window(width, height)) and not part.overlaps(picture)
    expect not parts[..i].any(other => other.overlaps(part))
  }
}

// Unlike `press_at`, this needs no layout, and so no Chromium.
pub fn click_big_button(tab: BrowserTab) {
  tab.hover(css(".big"))
  tab.pointer_down()
  tab.pointer_up()
}
