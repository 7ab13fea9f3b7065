import test_tabs { BrowserTab, css, open_tab, role, wait }
import ./helpers {
  Pointer, big_button, clock, go_to, hot_measures, hurry, is_held, is_paused_at, lift, look_away,
  open_game, open_replay, pages_saved, put_down, saved_book, start, start_cold, take_over_at,
  touch_space,
}
import ./plain_day { PlainDay, Touch }
import ./sample_days { cold_monday_page, sample_page }

with test_tabs

test "a pause stops the clock and the water, and a press carries on" {
  tab = open_game()
  start(tab)
  wait(2s)
  tab.press("p")
  wait(10s)
  expect clock(tab) == "0:43" and hot_measures(tab) == 5
  expect tab.is_visible("Paused. Press to carry on")
  tab.key_repeat("space")
  expect not is_held(tab) and tab.is_visible("Carry on")
  tab.key_up("space")
  start(tab)
  wait(1s)
  expect clock(tab) == "0:42"
}

test "leaving the tab pauses the day and lets go of the button" {
  tab = open_game()
  start(tab)
  wait(2s)
  tab.hide()
  wait(1m)
  tab.show()
  wait(5s)
  expect not is_held(tab) and clock(tab) == "0:43"
  tab.click("Carry on")
  wait(2s)
  expect clock(tab) == "0:41" and hot_measures(tab) == 5
}

test "starting again refills the pipe and the tub, and waits for a press" {
  tab = open_game()
  start(tab)
  wait(12s)
  expect tab.texts(css(".dial")) == ["49°"]
  tab.click("Start again")
  wait(2s)
  expect clock(tab) == "0:45" and tab.texts(css(".dial")) == ["41°"]
  expect hot_measures(tab) == 0 and not is_held(tab)
}

test "Enter holds the button too, which stays down until both keys are up" {
  tab = open_game()
  tab.focus("Hot water")
  tab.key_down("enter")
  tab.key_down("space")
  tab.key_up("space")
  expect is_held(tab)
  tab.key_up("enter")
  expect not is_held(tab)
}

test "the sound starts on, doesn't disturb the day, and stays off once it's turned off" {
  tab = open_tab("/")
  tab.set_frame_rate(8)
  tab.click("Take over on Monday")
  expect tab.attribute("Sound", "aria-pressed") == "true"
  start(tab)
  wait(12s)
  expect tab.texts(css(".dial")) == ["49°"]
  tab.press("m")
  tab.reload()
  expect tab.attribute("Sound", "aria-pressed") == "false"
}

test "a window that loses the focus pauses the day, even though it's still in view" {
  tab = open_game()
  start(tab)

  // Moving the focus within the page does no harm.
  tab.focus("Pull the chain")
  wait(2s)
  expect is_held(tab) and clock(tab) == "0:43"

  // That's the last control, so Tab goes on to the browser's own.
  tab.press("tab")
  wait(5s)
  expect not is_held(tab) and clock(tab) == "0:43"

  // It does so every time.
  tab.click("Carry on")
  wait(2s)
  tab.press_in("Pull the chain", "tab")
  wait(5s)
  expect tab.is_visible("Carry on") and clock(tab) == "0:41"
}

test "a long frame plays one beat, and the day doesn't race to catch up afterward" {
  tab = open_game()
  start(tab)
  tab.set_frame_rate(1)
  wait(8s)
  expect clock(tab) == "0:43" and hot_measures(tab) == 5
  tab.set_frame_rate(8)
  wait(4s)
  expect clock(tab) == "0:39" and hot_measures(tab) == 13
}

test "the day goes at the same pace on a fast screen as on a slow one" {
  tab = open_game()
  tab.set_frame_rate(each(5, 60, 144))
  start(tab)
  wait(4250ms)
  expect clock(tab) == "0:41" and hot_measures(tab) == 9
}

test "no key starts the day again behind a dialog" {
  tab = open_game()
  start_cold(tab)
  wait(2s)
  tab.press(each("g", "?"))
  for key in ["p", "space", "enter", "r"] {
    tab.press(key)
    wait(2s)
    expect tab.is_visible(role(:dialog)) and clock(tab) == "0:43"
  }
}

test "a press that hasn't poured yet still counts after a pause" {
  tab = open_game()
  start_cold(tab)
  for key in ["space", "p", "p"] { tab.press(key) }
  wait(3s)
  expect clock(tab) == "0:42" and hot_measures(tab) == 2
}

test "a button that's held all through a pause goes on pouring hot" {
  tab = open_game()
  start(tab)
  for key in ["p", "p"] { tab.press(key) }
  wait(2s)
  expect is_held(tab) and hot_measures(tab) == 5
}

type Break = no_break | by_key | by_toolbar | for_a_dialog | for_another_tab
type Moves = List<(Touch, Break)> where it.size <= 10

// The plain model knows nothing of pauses.
test "however the player presses and pauses, the water is as if they hadn't paused" (moves: Moves) {
  set_time_limit(10m)
  tab = open_game()
  var plain = PlainDay(:monday)
  start(tab)
  plain.play(:hold)
  for (touch, rest) in moves {
    touch_space(tab, touch, plain.is_held)

    // A dialog or another tab lets go of the button, since the page might not hear the key go up.
    lets_go = touch == :hold and rest is :for_a_dialog | :for_another_tab
    take_a_break(tab, rest)
    wait(250ms)
    if lets_go { tab.key_up("space") }
    plain.play(if not lets_go { touch } else if plain.is_held { :let_go } else { :tap })
    expect is_held(tab) == plain.is_held
    expect hot_measures(tab) == plain.pipe.count(heat => heat == :hot)
  }
}

fn take_a_break(tab: BrowserTab, rest: Break) {
  match rest {
    :no_break => return
    :by_key => tab.press("p")
    :by_toolbar => tab.click("Pause")
    :for_a_dialog => for key in ["g", "escape"] { tab.press(key) }
    :for_another_tab => look_away(tab)
  }

  wait(1s)
  tab.press("p")
}

test "R starts again, G opens the book, and a key that's held acts once" {
  tab = open_game()
  start_cold(tab)
  wait(2s)
  tab.key_down("p")
  tab.key_repeat("p")
  tab.key_up("p")
  expect tab.is_visible("Carry on")
  tab.press("r")
  expect clock(tab) == "0:45" and tab.is_visible("Your first press starts the day")
  tab.press("g")
  expect tab.name_of(role(:dialog)) == "Guest book"
}

test "only the player's press starts a day" {
  tab = open_game()
  tab.press("p")
  tab.press("p")
  tab.right_click("Hot water")
  look_away(tab)
  wait(3s)
  expect clock(tab) == "0:45" and tab.is_visible("Your first press starts the day")
}

test "P, R and looking away don't hand the attendant's half-won day to the player" {
  tab = open_tab("/")
  tab.set_frame_rate(4)
  for key in ["p", "p", "r"] { tab.press(key) }
  look_away(tab)
  wait(2s)
  expect tab.is_visible("Take over on Monday") and clock(tab) != "1:03"
}

test "for someone who asks for less motion, the demo stands still but their own day runs" {
  tab = open_tab("/")
  tab.set_reduced_motion(true)
  tab.reload()
  tab.set_frame_rate(8)
  wait(3s)
  expect clock(tab) == "1:03"
  tab.click("Take over on Monday")
  start(tab)
  wait(2s)
  expect clock(tab) == "0:43"
}

test "the valve shows hot just while the button is down" {
  tab = open_game()
  expect tab.count(css(".valve.is-hot")) == 0
  start(tab)
  expect tab.count(css(".valve.is-hot")) == 1
}

fn wait_for_the_loose_page(tab: BrowserTab, time: Duration) {
  hurry(tab, time)
  expect tab.texts(css("dialog h2")) == ["Practice"]
}

test "the sample day can be practised from beat 40, tried again, and watched again" {
  set_time_limit(3m)
  tab = open_replay(sample_page())
  saved = saved_book(tab)
  take_over_at(tab, 40)
  expect tab.texts(css("h1")) == ["Practice Tuesday"] and tab.is_focused("Hot water")
  for number in ["3", "2", "1"] {
    expect big_button(tab) == number
    wait(875ms)
    expect big_button(tab) == number and clock(tab) == "0:40"
    if number == "2" { tab.press("space") }
    wait(125ms)
  }

  expect big_button(tab) == "Hold for hot"
  wait_for_the_loose_page(tab, 43s)
  expect tab.texts(css(".signed")) == [
    "Granny Momo, happy 38% of the time (originally 41%)",
    "Admiral Pip, happy 61% of the time (originally 29%)",
  ]
  expect tab.has_text(css(".ledger"), "Measures in: 30 hot and 128 cold.")
  expect tab.texts(css("dialog footer button")) == ["Back to the replay", "Try again"]
  expect tab.count(css("dialog .ducks")) == 0

  tab.click("Try again")
  expect big_button(tab) == "3" and clock(tab) == "0:40" and tab.is_focused("Hot water")
  wait(1s)
  tab.key_down("space")
  wait(12s)
  tab.key_up("space")
  wait_for_the_loose_page(tab, 33s)
  expect tab.texts(css(".signed")) == [
    "Granny Momo, happy 41% of the time (originally 41%)",
    "Admiral Pip, happy 29% of the time (originally 29%)",
  ]
  expect tab.has_text(css(".ledger"), "62 hot and 96 cold. Measures out: 116 to the tubs and 42")

  tab.click("Back to the replay")
  expect is_paused_at(tab, 40) and tab.texts(css("h1")) == ["Replay Tuesday"]
  go_to(tab, 118)
  expect tab.texts(css(".dial, .comfort"))[..2] == ["41°", "69%"]
  expect tab.texts(css(".source"))[0] == "Momo Cold, poured at 0:26"
  tab.reload()
  expect saved_book(tab) == saved and pages_saved(tab) == 1
}

test "every beat can be taken over but the last" {
  tab = open_replay(sample_page())
  for beat in [0, 199, 200] {
    go_to(tab, beat)
    expect tab.is_disabled("Take over from here") == (beat == 200)
  }
}

// At beat 5 of this Monday, one hot measure has entered, and no water enters in the next beat.
fn take_over_a_cold_monday() -> BrowserTab {
  tab = open_replay(cold_monday_page())
  take_over_at(tab, 5)
  tab
}

test "a press pours just if it's still held as the count ends" {
  (held_for_ms, poured) = each((2875, 0), (3000, 1))
  tab = take_over_a_cold_monday()
  tab.key_down("space")
  wait(Duration.from_ms(held_for_ms))
  tab.key_up("space")
  wait(2s)
  expect hot_measures(tab) == 1 + poured and clock(tab) == "0:42"
}

test "whatever pauses a day pauses the count" {
  rest = each(Break.all[1..])
  tab = take_over_a_cold_monday()
  wait(1500ms)

  // The break takes a second.
  take_a_break(tab, rest)
  expect big_button(tab) == "2"
  wait(1375ms)
  expect big_button(tab) == "1"
  wait(125ms)
  expect big_button(tab) == "Hold for hot" and clock(tab) == "0:44"
}

test "R starts the count again from the same beat, and a button that's held stays held" {
  tab = take_over_a_cold_monday()
  tab.key_down("space")
  wait(each(2s, 5s))
  tab.press("r")
  wait(2875ms)
  expect big_button(tab) == "1" and clock(tab) == "0:44" and hot_measures(tab) == 1
  wait(1125ms)
  expect is_held(tab) and hot_measures(tab) == 3
}

test "choosing a day during the count gives an ordinary day, with no count" {
  tab = take_over_a_cold_monday()
  tab.click("Monday, 0 of 3 ducks")
  start(tab)
  wait(1s)
  expect tab.texts(css("h1")) == ["The Long Bathhouse Pipe"] and clock(tab) == "0:44"
}

type Grip = key(Text) | pointer(Pointer)

const grips: List<Grip> = [:key("space"), :key("enter"), :pointer(:mouse), :pointer(:finger)]

fn take_hold(tab: BrowserTab, grip: Grip) {
  match grip {
    :key(name) => tab.key_down(name)
    :pointer(pointer) => put_down(tab, pointer, tab.bounding_box(css(".big")))
  }
}

fn let_go(tab: BrowserTab, grip: Grip) {
  match grip {
    :key(name) => tab.key_up(name)
    :pointer(pointer) => lift(tab, pointer)
  }
}

// Practises the cold Monday from beat 160, and stops as the button turns to Closing time.
fn hold_until_closing_time(grip: Grip) -> BrowserTab {
  tab = open_replay(cold_monday_page())
  take_over_at(tab, 160)
  take_hold(tab, grip)
  wait(7s)
  while not tab.is_visible("Closing time") { wait(125ms) }
  tab
}

fn expect_measures_in(tab: BrowserTab, figures: Str) {
  wait_for_the_loose_page(tab, 11s)
  expect tab.has_text(css(".ledger"), "Measures in: {figures}.") and pages_saved(tab) == 1
}

test "R at Closing time keeps a button that's still held" {
  set_time_limit(2m)
  tab = hold_until_closing_time(each(grips))
  expect tab.count(css(".valve.is-hot")) == 0
  tab.press("r")
  expect_measures_in(tab, "19 hot and 111 cold")
}

test "R at Closing time doesn't keep a button that's been let go" {
  set_time_limit(2m)
  grip = each(grips)
  tab = hold_until_closing_time(grip)
  let_go(tab, grip)
  tab.press("r")
  expect_measures_in(tab, "1 hot and 129 cold")
}

test "the loose page lets go of a button that's still held" {
  tab = hold_until_closing_time(:key("space"))
  expect_measures_in(tab, "19 hot and 111 cold")
  tab.click("Try again")
  tab.key_repeat("space")
  expect_measures_in(tab, "1 hot and 129 cold")
}

type Stage = counting | pouring | paused | at_zero | closing
type Deed = keep_hold | slide_off | let_go | slip_away | press_anew | open_the_help | look_away

test "whenever practice starts again, it pours hot just if the button is still held" {
  set_time_limit(2m)
  (grip, stage, deed) = (each(grips), each(Stage.all), each(Deed.all))

  // Two measures enter in these last four beats.
  tab = open_replay(cold_monday_page())
  tab.resize(1920, 800)  // This leaves a margin beside the game.
  take_over_at(tab, 176)
  take_hold(tab, grip)
  wait(if stage == :counting { 1s } else { 3250ms })
  if stage == :paused { tab.press("p") }
  if stage is :at_zero | :closing {
    while clock(tab) != "0:00" { wait(125ms) }
  }

  if stage == :closing { wait(1s) }
  expect tab.is_visible("Closing time") == (stage == :closing)
  if deed is :slide_off | :slip_away { slide_off(tab, grip) }
  if deed is :let_go | :slip_away | :press_anew { let_go(tab, grip) }
  if deed == :press_anew { take_hold(tab, grip) }
  if deed == :open_the_help {
    for key in ["?", "escape"] { tab.press(key) }
  }

  if deed == :look_away { look_away(tab) }

  if grip == :key("space") { tab.click("Start again") } else { tab.press("r") }
  is_still_held = deed is :keep_hold | :slide_off or (deed == :press_anew and stage != :closing)
  expect big_button(tab) == "3" and is_held(tab) == is_still_held
  wait(4s)
  expect hot_measures(tab) == (if is_still_held { 2 } else { 0 })

  // Letting go is still heard.
  tab.press("r")
  if deed is not :let_go | :slip_away { let_go(tab, grip) }
  expect not is_held(tab)
}

// A pointer goes right off the game, and a key's focus goes to another control.
fn slide_off(tab: BrowserTab, grip: Grip) {
  match grip {
    :key(_) => tab.focus("Chalk marks")
    :pointer(:mouse) => tab.point_at(css("main"), -20.0, 20.0)
    :pointer(:finger) => tab.finger_move(css("main"), -20.0, 20.0)
  }
}
