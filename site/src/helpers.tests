import json
import test_tabs { BoundingBox, BrowserTab, css, open_blank_tab, open_tab, role, wait }
import ./attendant
import ./forecast { Route }
import ./guest_book { Book, Sheet }
import ./water { Heat }
import ./week { Day }

// A tab that's ready to play Monday. It has few frames and no sound, so that a day passes quickly.
pub fn open_game() -> BrowserTab {
  tab = open_tab("/")
  tab.set_frame_rate(8)
  if tab.attribute("Sound", "aria-pressed") == "true" { tab.click("Sound") }
  tab.click("Monday, 0 of 3 ducks")
  tab
}

// Starts the day with Space held, and stops halfway through its first beat. From there, each wait
// of a quarter of a second plays exactly one more.
pub fn start(tab: BrowserTab) {
  tab.key_down("space")
  wait(125ms)
}

pub fn hot_measures(tab: BrowserTab) -> Int { tab.count(css(".water .measure.hot")) }

pub fn is_held(tab: BrowserTab) -> Bool { tab.attribute("Hot water", "aria-pressed") == "true" }

pub fn pages_saved(tab: BrowserTab) -> Int {
  json.decode<Book>(tab.stored(:unsent, "guest-book") else return 0).sheets.size
}

// Plays a day that's ready to start, by pressing Space as the attendant would, until the book
// opens.
pub fn play_like_the_attendant(tab: BrowserTab, day: Day, pulled_at: Int? = none) {
  var route = Route(day)
  var now = day.shift(), feed = Heat.hot
  start(tab)
  while now.beat < day.beats() {
    now.step(feed)
    if pulled_at == now.beat {
      tab.press("f")
      now.pull()
      route = Route(day, pulled_at: now.beat)
    }

    next = attendant.choose(now, route, day.beats(), feed)
    if next != feed {
      if next == :hot { tab.key_down("space") } else { tab.key_up("space") }
    }

    feed = next
    wait(250ms)
  }

  if feed == :hot { tab.key_up("space") }
  wait(2s)
}

// A tab that's at the start of the replay of the last of these pages.
pub fn open_replay(sheets: [Sheet]) -> BrowserTab {
  tab = open_game()
  tab.store(:unsent, "guest-book", json.encode(Book { sheets }))
  tab.click("Guest book")
  tab.click("Watch this day")
  tab
}

pub fn go_to(tab: BrowserTab, beat: Int) { tab.type("Beat", "{beat}") }

pub fn is_paused_at(tab: BrowserTab, beat: Int) -> Bool {
  wait(1s)
  tab.value("Beat") == "{beat}" and tab.is_visible("Play")
}

pub fn clock(tab: BrowserTab) -> Text { tab.texts(role(:timer))[0] }

pub fn is_inside(inner: BoundingBox, outer: BoundingBox) -> Bool {
  inner.x >= outer.x
    and inner.x + inner.width <= outer.x + outer.width
    and inner.y >= outer.y
    and inner.y + inner.height <= outer.y + outer.height
}

pub fn window(width: Int, height: Int) -> BoundingBox {
  BoundingBox { x: 0.0, y: 0.0, width: F64(width), height: F64(height) }
}

pub type Pointer = mouse | finger

// The first screen, on a device that has this pointer. It has as few frames as a day can keep time
// with.
pub fn open_on(pointer: Pointer, width: Int, height: Int) -> BrowserTab {
  tab = open_blank_tab()
  if pointer == :finger { tab.add_touch_screen() }
  tab.resize(width, height)
  tab.visit("/")
  tab.set_frame_rate(4)
  tab
}

// A player aims at the middle of a place in the window, whatever is there by then.
pub fn put_down(tab: BrowserTab, pointer: Pointer, place: BoundingBox) {
  target = css(if tab.count(role(:dialog)) > 0 { "dialog" } else { "main" })
  frame = tab.bounding_box(target)
  (x, y) = (place.x + place.width / 2.0 - frame.x, place.y + place.height / 2.0 - frame.y)
  if pointer == :finger { return tab.finger_down(target, x, y) }
  tab.point_at(target, x, y)
  tab.pointer_down()
}

pub fn lift(tab: BrowserTab, pointer: Pointer) {
  if pointer == :finger { tab.finger_up() } else { tab.pointer_up() }
}
