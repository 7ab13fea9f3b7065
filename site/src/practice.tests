import test_tabs { BrowserTab, css, role, wait }
import ./game { Game }
import ./helpers {
  Break, Pointer, big_button, click_big_button, clock, go_to, hot_measures, hurry, is_held,
  is_paused_at, lift, look_away, open_dialog, open_game, open_replay, play_cold,
  play_like_the_attendant, put_down, saved_book, sheets_saved, start, take_a_break, take_over_at,
}
import ./sample_days { cold_monday_sheet, sample_sheet }
import ./water { Heat }

with test_tabs

fn wait_for_the_loose_page(tab: BrowserTab, time: Duration) {
  hurry(tab, time)
  expect tab.texts(css("dialog h2")) == ["Practice"]
}

test "the sample day can be practised from beat 40, tried again, and watched again" {
  set_time_limit(3m)
  tab = open_replay(sample_sheet())
  saved = saved_book(tab)
  take_over_at(tab, 40)
  expect tab.texts(css("h1")) == ["Practice Tuesday"] and tab.is_focused("Hot water")
  for number in ["3", "2", "1"] {
    expect big_button(tab) == number
    wait(875ms)
    expect big_button(tab) == number and clock(tab) == "0:40"
    if number == "2" { tab.press("space") }
    wait(125ms)
  }

  expect big_button(tab) == "Hold for hot"
  wait_for_the_loose_page(tab, 43s)
  expect tab.texts(css(".signed")) == [
    "Granny Momo, happy 38% of the time (originally 41%)",
    "Admiral Pip, happy 61% of the time (originally 29%)",
  ]
  expect tab.has_text(css(".ledger"), "Measures in: 30 hot and 128 cold.")
  expect tab.texts(css("dialog footer button")) == ["Back to the replay", "Try again"]
  expect tab.count(css("dialog .ducks")) == 0

  tab.click("Try again")
  expect big_button(tab) == "3" and clock(tab) == "0:40" and tab.is_focused("Hot water")
  wait(1s)
  tab.key_down("space")
  wait(12s)
  tab.key_up("space")
  wait_for_the_loose_page(tab, 33s)
  expect tab.texts(css(".signed")) == [
    "Granny Momo, happy 41% of the time (originally 41%)",
    "Admiral Pip, happy 29% of the time (originally 29%)",
  ]
  expect tab.has_text(css(".ledger"), "62 hot and 96 cold. Measures out: 116 to the tubs and 42")

  tab.click("Back to the replay")
  expect is_paused_at(tab, 40) and tab.texts(css("h1")) == ["Replay Tuesday"]
  go_to(tab, 118)
  expect tab.texts(css(".dial, .comfort"))[..2] == ["41°", "69%"]
  expect tab.texts(css(".source"))[0] == "Momo Cold, poured at 0:26"
  tab.reload()
  expect saved_book(tab) == saved and sheets_saved(tab) == 1
}

test "every beat can be taken over but the last" {
  tab = open_replay(sample_sheet())
  for beat in [0, 199, 200] {
    go_to(tab, beat)
    expect tab.is_disabled("Take over from here") == (beat == 200)
  }
}

// At beat 5 of this Monday, one hot measure has entered, and no water enters in the next beat.
fn take_over_a_cold_monday() -> BrowserTab {
  tab = open_replay(cold_monday_sheet())
  take_over_at(tab, 5)
  tab
}

test "a press pours just if it's still held as the count ends" {
  (held_for_ms, poured) = each((2875, 0), (3000, 1))
  tab = take_over_a_cold_monday()
  tab.key_down("space")
  wait(Duration.from_ms(held_for_ms))
  tab.key_up("space")
  wait(2s)
  expect hot_measures(tab) == 1 + poured and clock(tab) == "0:42"
}

test "whatever pauses a day pauses the count" {
  rest = each(Break.all[1..])
  tab = take_over_a_cold_monday()
  wait(1500ms)

  // The break takes a second.
  take_a_break(tab, rest)
  expect big_button(tab) == "2"
  wait(1375ms)
  expect big_button(tab) == "1"
  wait(125ms)
  expect big_button(tab) == "Hold for hot" and clock(tab) == "0:44"
}

test "R starts the count again from the same beat, and a button that's held stays held" {
  tab = take_over_a_cold_monday()
  tab.key_down("space")
  wait(each(2s, 5s))
  tab.press("r")
  wait(2875ms)
  expect big_button(tab) == "1" and clock(tab) == "0:44" and hot_measures(tab) == 1
  wait(1125ms)
  expect is_held(tab) and hot_measures(tab) == 3
}

test "choosing a day during the count gives an ordinary day, with no count" {
  tab = take_over_a_cold_monday()
  tab.click("Monday, 0 of 3 ducks")
  start(tab)
  wait(1s)
  expect tab.texts(css("h1")) == ["The Long Bathhouse Pipe"] and clock(tab) == "0:44"
}

type Grip = key(Text) | pointer(Pointer)

const grips: List<Grip> = [:key("space"), :key("enter"), :pointer(:mouse), :pointer(:finger)]

fn take_hold(tab: BrowserTab, grip: Grip) {
  match grip {
    :key(name) => tab.key_down(name)
    :pointer(pointer) => put_down(tab, pointer, tab.bounding_box(css(".big")))
  }
}

fn let_go(tab: BrowserTab, grip: Grip) {
  match grip {
    :key(name) => tab.key_up(name)
    :pointer(pointer) => lift(tab, pointer)
  }
}

// Practises the cold Monday from beat 160, and stops as the button turns to Closing time.
fn hold_until_closing_time(grip: Grip) -> BrowserTab {
  tab = open_replay(cold_monday_sheet())
  take_over_at(tab, 160)
  take_hold(tab, grip)
  wait(7s)
  while not tab.is_visible("Closing time") { wait(125ms) }
  tab
}

fn expect_measures_in(tab: BrowserTab, figures: Str) {
  wait_for_the_loose_page(tab, 11s)
  expect tab.has_text(css(".ledger"), "Measures in: {figures}.") and sheets_saved(tab) == 1
}

test "R at Closing time keeps a button that's still held" {
  set_time_limit(2m)
  tab = hold_until_closing_time(each(grips))
  expect tab.count(css(".valve.is-hot")) == 0
  tab.press("r")
  expect_measures_in(tab, "19 hot and 111 cold")
}

test "R at Closing time doesn't keep a button that's been let go" {
  set_time_limit(2m)
  grip = each(grips)
  tab = hold_until_closing_time(grip)
  let_go(tab, grip)
  tab.press("r")
  expect_measures_in(tab, "1 hot and 129 cold")
}

test "the loose page lets go of a button that's still held" {
  tab = hold_until_closing_time(:key("space"))
  expect_measures_in(tab, "19 hot and 111 cold")
  tab.click("Try again")
  tab.key_repeat("space")
  expect_measures_in(tab, "1 hot and 129 cold")
}

type Stage = counting | pouring | paused | at_zero | closing
type Deed = keep_hold | slide_off | let_go | slip_away | press_anew | open_the_help | look_away

test "whenever practice starts again, it pours hot just if the button is still held" {
  set_time_limit(2m)
  (grip, stage, deed) = (each(grips), each(Stage.all), each(Deed.all))

  // Two measures enter in these last four beats.
  tab = open_replay(cold_monday_sheet())
  tab.resize(1920, 800)  // This leaves a margin beside the game.
  take_over_at(tab, 176)
  take_hold(tab, grip)
  wait(if stage == :counting { 1s } else { 3250ms })
  if stage == :paused { tab.press("p") }
  if stage is :at_zero | :closing {
    while clock(tab) != "0:00" { wait(125ms) }
  }

  if stage == :closing { wait(1s) }
  expect tab.is_visible("Closing time") == (stage == :closing)
  if deed is :slide_off | :slip_away { slide_off(tab, grip) }
  if deed is :let_go | :slip_away | :press_anew { let_go(tab, grip) }
  if deed == :press_anew { take_hold(tab, grip) }
  if deed == :open_the_help {
    for key in ["?", "escape"] { tab.press(key) }
  }

  if deed == :look_away { look_away(tab) }

  if grip == :key("space") { tab.click("Start again") } else { tab.press("r") }
  is_still_held = deed is :keep_hold | :slide_off or (deed == :press_anew and stage != :closing)
  expect big_button(tab) == "3" and is_held(tab) == is_still_held
  wait(4s)
  expect hot_measures(tab) == (if is_still_held { 2 } else { 0 })

  // Letting go is still heard.
  tab.press("r")
  if deed is not :let_go | :slip_away { let_go(tab, grip) }
  expect not is_held(tab)
}

// A pointer goes right off the game, and a key's focus goes to another control.
fn slide_off(tab: BrowserTab, grip: Grip) {
  match grip {
    :key(_) => tab.focus("Chalk marks")
    :pointer(:mouse) => tab.point_at(css("main"), -20.0, 20.0)
    :pointer(:finger) => tab.finger_move(css("main"), -20.0, 20.0)
  }
}

test "a hold that began in the replay pours nothing" {
  tab = open_replay(cold_monday_sheet())
  go_to(tab, 160)
  tab.key_down("space")
  tab.click("Take over from here")
  for _ in 0..11 {
    tab.key_repeat("space")
    wait(1s)
  }

  expect tab.name_of(role(:dialog)) == "Practice"
  expect tab.has_text(css(".ledger"), "Measures in: 1 hot and 129 cold.")
}

// Stops as the button turns to Closing time.
fn finish_practice() -> BrowserTab {
  tab = open_replay(sample_sheet())
  take_over_at(tab, 199)
  while not tab.is_visible("Closing time") { wait(125ms) }
  tab
}

test "the loose page waits for a late click, and once it's shut it stays shut" {
  tab = finish_practice()
  wait(1s)
  click_big_button(tab)
  wait(1150ms)
  expect open_dialog(tab) is none
  wait(100ms)
  expect open_dialog(tab) == "Practice"
  tab.press("escape")
  wait(5s)
  expect open_dialog(tab) is none and tab.texts(css(".big")) == ["Practise again"]

  // The book's own button starts a real day.
  tab.press("g")
  tab.click("Play Tuesday again")
  expect clock(tab) == "0:50" and tab.is_visible("Your first press starts the day")
}

test "the loose page waits for the help, and for the book" {
  (key, name) = each(("?", "How to play"), ("g", "Guest book"))
  tab = finish_practice()
  tab.press(key)
  wait(5s)
  expect open_dialog(tab) == name
  tab.press("escape")
  expect open_dialog(tab) == "Practice" and sheets_saved(tab) == 1
}

test "watching a day while the loose page waits abandons that page" {
  tab = finish_practice()
  tab.press("g")
  wait(5s)
  tab.click("Watch this day")
  wait(5s)
  expect open_dialog(tab) is none and tab.is_visible("Beat 0 of 200")
}

test "a loose page has a first page's remarks, and Practise again starts the count again" {
  set_time_limit(3m)
  tab = open_game()
  for _ in 0..2 {
    tab.press("escape")
    tab.click("Monday, 0 of 3 ducks")
    play_cold(tab)
  }

  expect tab.texts(css("blockquote")) == ["I am not angry. I am never angry. But I am cold."]
  tab.click("Watch this day")
  take_over_at(tab, 160)
  wait(11s)
  expect tab.has_text(css(".advice"), "All of Monday, taken over at 0:05.")
  expect tab.texts(css("blockquote")) == ["If I wanted a river, I have one at home."]
  tab.click("Close")
  tab.click("Practise again")
  expect clock(tab) == "0:05" and big_button(tab) == "3"
  expect tab.texts(css(".controls [role=status]")) == ["Starting in 3"]
  expect tab.is_focused("Hot water")
}

test "practice with the chalk wiped earns no seal for a day that was won with it" {
  set_time_limit(2m)
  tab = open_game()
  play_like_the_attendant(tab, :monday)
  saved = saved_book(tab)
  tab.click("Watch this day")
  tab.press("c")
  take_over_at(tab, 179)
  wait(6s)
  expect tab.texts(css(".signed")) == ["Mr. Yuzu, happy 100% of the time (originally 100%)"]
  tab.click("Close")
  expect tab.is_visible("Monday, 3 of 3 ducks") and tab.count(css("nav .is-mastered")) == 0
  expect saved_book(tab) == saved
}

test "a perfect practice of a whole day earns no ducks" {
  set_time_limit(2m)
  two_presses = List.filled_by(180, beat => if beat is 0 | 6 { Heat.hot } else { Heat.cold })
  tab = open_replay(replay.sheet_for(Game.rerun(:monday, two_presses), false))
  saved = saved_book(tab)
  tab.click("Take over from here")
  wait(3s)
  play_like_the_attendant(tab, :monday)
  expect tab.texts(css(".signed")) == ["Mr. Yuzu, happy 100% of the time (originally 20%)"]
  tab.click("Close")
  expect tab.count(css("nav .is-earned")) == 0 and saved_book(tab) == saved
}
