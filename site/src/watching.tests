import json
import test_tabs { BrowserTab, css, role, wait }
import ./guest_book { Award, Sheet }
import ./helpers {
  book_of, clock, go_to, is_paused_at, look_away, open_game, open_replay, put_book, saved_book,
  sheets_saved, start,
}
import ./sample_days { cold_monday_sheet, sample_sheet, sheet_after_holding }

with test_tabs

fn play_the_sample_day(tab: BrowserTab) {
  tab.click(css("nav button:nth-child(2)"))
  start(tab)
  wait(19750ms)
  tab.key_up("space")
  tab.set_frame_rate(4)
  wait(33s)
}

fn figures(tab: BrowserTab) -> List<Text> { tab.texts(css(".dial, .comfort")) }

test "the sample day can be watched on a later visit" {
  set_time_limit(2m)
  tab = open_game()
  play_the_sample_day(tab)
  tab.reload()
  tab.set_frame_rate(4)
  tab.click("Guest book")
  tab.click("Watch this day")
  expect tab.count(role(:dialog)) == 0 and tab.texts(css("h1")) == ["Replay Tuesday"]
  expect is_paused_at(tab, 0) and tab.is_visible("Beat 0 of 200") and clock(tab) == "0:50"
  expect tab.attribute("Beat", "max") == "200" and tab.is_focused("Beat")
  go_to(tab, 60)
  expect clock(tab) == "0:35" and figures(tab) == ["50°", "100%", "17°", "98%"]
}

// All that the picture says, down to where each moving part is.
fn picture(tab: BrowserTab) -> List<Text> {
  var seen = tab.texts(css(".stage text, .clock, .source"))
  for slot in 1..=40 {
    measure = ".water > g:nth-of-type({slot})"
    seen.push(
      "{tab.count(css("{measure} .hot"))} {tab.attribute(css(measure), "transform") else ""}"
    )
  }

  for part in [".tap.is-open", ".stream.hot", ".stream.cold", ".valve.is-hot", ".leaving"] {
    seen.push("{tab.count(css(part))}")
  }

  seen + [tab.attribute(css("[data-guest=monkey] .hand"), "cy") else ""]
}

test "a beat looks the same whether it's dragged to, played to or stepped back to" {
  set_time_limit(3m)
  tab = open_replay(sample_sheet())
  go_to(tab, 118)
  dragged = picture(tab)
  expect figures(tab)[..2] == ["41°", "69%"]
    and tab.count(css("[data-guest=monkey] .stream.cold")) == 1
  tab.press("r")
  tab.press("p")
  wait(29375ms)
  tab.press("p")
  expect is_paused_at(tab, 118) and picture(tab) == dragged
  go_to(tab, 200)
  tab.key_down("left")
  for _ in 0..81 { tab.key_repeat("left") }
  tab.key_up("left")
  expect is_paused_at(tab, 118) and picture(tab) == dragged
}

test "a replay has the day's pull, and until then looks like a day without one" {
  tab = open_replay(sheet_after_holding(:tuesday, 20))
  go_to(tab, 36)
  unpulled = picture(tab)
  tab.close()

  pulled = open_replay(sheet_after_holding(:tuesday, 20, pulled_at: 36))
  go_to(pulled, 200)
  expect pulled.texts(css(".comfort")) == ["20%", "100%"]
  go_to(pulled, 36)
  expect picture(pulled) == unpulled
}

test "in a replay, the valve shows the last water to enter" {
  tab = open_replay(cold_monday_sheet())
  for beat in 0..=4 {
    go_to(tab, beat)
    expect tab.count(css(".valve.is-hot")) == Int(beat is 1 | 2)
  }
}

test "a replay stops at its end, and leaves the book shut and as it was" {
  tab = open_replay(sample_sheet())
  saved = saved_book(tab)
  go_to(tab, 190)
  tab.press("space")
  wait(6s)
  expect is_paused_at(tab, 200) and tab.texts(css(".dial")) == ["17°", "19°"]
  for key in ["p", "space", "right", "?", "escape"] { tab.press(key) }
  wait(3s)
  expect is_paused_at(tab, 200) and clock(tab) == "0:00" and tab.count(role(:dialog)) == 0
  expect saved_book(tab) == saved and sheets_saved(tab) == 1
}

test "P and Space play and pause a replay at four beats a second, wherever the focus is" {
  key = each("p", "space")
  tab = open_replay(sample_sheet())
  tab.focus(each("Beat", "Guest book"))
  tab.key_down(key)
  tab.key_repeat(key)
  tab.key_up(key)
  wait(2875ms)
  tab.press(key)
  expect is_paused_at(tab, 12) and clock(tab) == "0:47"
}

test "each way of moving goes just so far, and pauses the replay" {
  tab = open_replay(sample_sheet())
  tab.click("Play")
  wait(2875ms)
  (move, beat) = each(
    ("left", 11),
    ("right", 13),
    ("r", 0),
    ("Back a beat", 11),
    ("Forward a beat", 13),
    ("slider", 70),
  )
  tab.focus(each("Beat", "Sound"))
  match move {
    "slider" => go_to(tab, 70)
    "left" | "right" | "r" => tab.press(move)
    else => tab.click(move)
  }

  expect is_paused_at(tab, beat)
}

test "whatever pauses a day pauses a replay" {
  tab = open_replay(sample_sheet())
  tab.press("p")
  wait(875ms)
  match each("g", "?", "hide") {
    "hide" => look_away(tab)
    key => for it in [key, "escape"] { tab.press(it) }
  }

  expect is_paused_at(tab, 4)
  for _ in 0..5 { tab.press("left") }
  expect is_paused_at(tab, 0)
}

test "watching abandons the day in play, and choosing a day leaves the replay" {
  tab = open_replay(sample_sheet())
  tab.click("Monday, 0 of 3 ducks")
  expect tab.texts(css("h1")) == ["The Long Bathhouse Pipe"] and tab.count(css(".replay")) == 0
  start(tab)
  wait(2s)
  expect clock(tab) == "0:43"
  tab.press("g")
  tab.key_up("space")
  tab.click("Watch this day")
  expect is_paused_at(tab, 0) and tab.texts(css(".name")) == ["Momo", "Pip"]
  expect tab.count(css(".rail, .slate")) == 2
  tab.press("c")
  expect tab.count(css(".rail, .slate")) == 0 and sheets_saved(tab) == 1
}

const refusal = "This day can't be watched."

// Turns back through the open book, and says of each page whether it can be watched.
fn watchable(tab: BrowserTab) -> List<Bool> {
  var pages = List<Bool>()
  loop {
    expect tab.is_visible("Watch this day") != tab.is_visible(refusal)
    expect tab.count(css(".wet")) == 0
    pages.insert(0, tab.is_visible("Watch this day"))
    if tab.is_disabled("Previous page") { return pages }
    tab.click("Previous page")
  }
}

test "older pages and damaged pours can't be watched, and cost the book nothing" {
  set_time_limit(2m)
  older = Sheet { ..sheet_after_holding(:monday, 9), pours: none }
  awards = [Award { day: :friday, ducks: 3, is_by_eye: true }]
  before = book_of(List.filled(3, older), awards: awards)
  expect not before.contains("pours")
  tab = open_game()
  put_book(tab, before)
  play_the_sample_day(tab)
  expect watchable(tab) == [false, false, false, true]
  saved = saved_book(tab) else ""
  pours = sample_sheet().pours else ""
  for damaged in [
    `"nonsense"`,
    "7",
    "null",
    "[\{}]",
    json.quote(pours[1..]),
    json.quote("c{pours[1..]}"),
  ] {
    put_book(tab, saved.replace(json.quote(pours), damaged), is_heard: false)
    tab.reload()
    expect tab.is_visible("Friday, 3 of 3 ducks, gold seal")
    tab.click("Guest book")
    expect watchable(tab) == [false, false, false, false]
  }
}

test "nothing that's pressed at random from a replay breaks the page" {
  set_time_limit(2m)
  tab = open_replay(sheet_after_holding(:sunday, 120))
  go_to(tab, 310)
  if each(false, true) { tab.click("Take over from here") }
  tab.run_random_steps(40)
}
