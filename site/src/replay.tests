import json
import ./button { Button }
import ./guest_book { Book, Ledger }
import ./helpers { held_for, sample_page }
import ./plain_day { Touch, Tugs }
import ./rescue
import ./week { Day }

test "the sample day's page has its figures, and its pours" {
  sheet = sample_page()
  expect sheet.entries.map(entry => entry.opinion.comfort()) == [41, 29]
  expect sheet.ledger == Ledger { hot: 62, cold: 96, to_tubs: 116, to_fern: 42 }

  // This is the saved format. No water enters in every other beat until Pip's tap opens.
  pours = sheet.pours else ""
  expect pours.starts_with("hchchchchchchhhh") and pours.ends_with("hh" + "c".repeat(120))
}

test "a pull is saved as a capital, in the first beat that it drains" {
  pours = held_for(:monday, 4, pulled_at: 3).pours else ""
  expect pours == "hchH" + "c".repeat(176)
  expect held_for(:monday, 1, pulled_at: 179).pours == "h" + "c".repeat(178) + "C"
}

test "a page can't be watched if its pull is lost, moved or made twice" {
  sheet = held_for(:tuesday, 20, pulled_at: 36)
  pours = sheet.pours else ""
  expect Replay.of(sheet) is not none
  damaged = pours.replace("Cc", each("cc", "cC", "CC"))
  expect Replay.of(Sheet { ..sheet, pours: damaged }) is none
}

type Beats = Int where 1 <= it <= 12
type Habits = List<(Touch, Beats)>

// Each moment of a day on which the player does each thing for some beats, and then starts over.
fn moments(day: Day, habits: Habits, tugs: Tugs) -> List<Game> {
  touches = habits.flat_map(((touch, beats)) => List.filled(beats, touch)) + [Touch.let_go]
  var game = Game(day), button = Button(), seen: List<Game> = [Game(day)]
  for beat in 0..day.seconds * 4 {
    touch = touches[beat % touches.size]
    if touch == :tap or (touch == :hold and not button.is_down()) { button.press(:pointer(1)) }
    if touch != :hold { button.release(:pointer(1)) }
    if tugs.has(beat) { game.pull() }
    game.step(edit button)
    seen.push(game)
  }

  seen
}

test "any day that's saved and read back replays as it was played" (
  day: Day,
  habits: Habits,
  tugs: Tugs,
  stop: u16,
) {
  played = moments(day, habits, tugs)
  last = played.size - 1
  book = rescue.read(json.encode(Book { sheets: [page_for(played[last], false)] }))
  replay = Replay.of(book.sheets[0]) else panic("it can't be watched")
  expect replay.last_beat() == last
  pull = played[last].shift.pulled_at else 0
  for beat in [0, stop % last, pull, pull + 1, last] {
    (seen, was) = (replay.at(beat), played[beat])
    expect seen.shift == was.shift and seen.leaving() == was.leaving() and seen.route == was.route
    expect seen.glide(F64(beat) - 0.5) == was.glide(F64(beat) - 0.5)
  }
}

test "a page can't be watched if any one beat that poured hot is made cold" {
  sheet = sample_page()
  pours = sheet.pours else ""
  expect Replay.of(sheet) is not none
  for beat in 0..pours.size {
    if pours[beat] != 'h' { continue }
    expect Replay.of(Sheet { ..sheet, pours: "{pours[..beat]}c{pours[beat + 1..]}" }) is none
  }
}

test "a page can't be watched if its pours are missing, too few, too many or nonsense" {
  sheet = sample_page()
  pours = sheet.pours else ""
  expect Replay.of(Sheet { ..sheet, pours: none }) is none
  damaged = each("", pours[..199], "{pours}c", "{pours[..199]}x", "{pours[..198]}é")
  expect Replay.of(Sheet { ..sheet, pours: damaged }) is none
}

test "a page can't be watched if any of its figures isn't what its pours lead to" {
  var sheet = sample_page()
  match each(0..5) {
    0 => sheet.ledger.to_fern += 1
    1 => sheet.entries[1].opinion.too_hot += 1
    2 => sheet.entries[0].readings[20] += 1
    3 => _ = sheet.entries.pop()
    else => sheet.pours = held_for(:tuesday, 40).pours
  }

  expect Replay.of(sheet) is none
}
