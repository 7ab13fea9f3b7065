import json
import ./guest_book { Book, Ledger }
import ./plain_day { Tugs }
import ./rescue
import ./sample_days { Habits, play_habits, sample_sheet, sheet_after_holding }
import ./week { Day }

test "the sample day's page has its figures, and its pours" {
  sheet = sample_sheet()
  expect sheet.entries.map(entry => entry.opinion.comfort()) == [41, 29]
  expect sheet.ledger == Ledger { hot: 62, cold: 96, to_tubs: 116, to_fern: 42 }

  // This is the saved format. No water enters in every other beat until Pip's tap opens.
  pours = sheet.pours else ""
  expect pours.starts_with("hchchchchchchhhh") and pours.ends_with("hh" + "c".repeat(120))
}

test "a pull is saved as a capital, in the first beat that it drains" {
  pours = sheet_after_holding(:monday, 4, pulled_at: 3).pours else ""
  expect pours == "hchH" + "c".repeat(176)
  expect sheet_after_holding(:monday, 1, pulled_at: 179).pours == "h" + "c".repeat(178) + "C"
}

test "a page can't be watched if its pull is lost, moved or made twice" {
  sheet = sheet_after_holding(:tuesday, 20, pulled_at: 36)
  pours = sheet.pours else ""
  expect Replay.of(sheet) is not none
  damaged = pours.replace("Cc", each("cc", "cC", "CC"))
  expect Replay.of(Sheet { ..sheet, pours: damaged }) is none
}

test "any day that's saved and read back replays as it was played" (
  day: Day,
  habits: Habits,
  tugs: Tugs,
  stop: u16,
) {
  var played: List<Game> = [Game(day)]
  _ = play_habits(day, habits, tugs, (now, _) => played.push(now))
  last = played.size - 1
  book = rescue.read(json.encode(Book { sheets: [sheet_for(played[last], false)] }))
  replay = Replay.of(book.sheets[0]) else panic("it can't be watched")
  expect replay.last_beat() == last
  pull = played[last].shift.pulled_at else 0
  for beat in [0, stop % last, pull, pull + 1, last] {
    (seen, was) = (replay.at(beat), played[beat])
    expect seen.shift == was.shift and seen.leaving() == was.leaving() and seen.route == was.route
    expect seen.glide(F64(beat) - 0.5) == was.glide(F64(beat) - 0.5)
  }
}

test "a page can't be watched if any one beat that poured hot is made cold" {
  sheet = sample_sheet()
  pours = sheet.pours else ""
  expect Replay.of(sheet) is not none
  for beat in 0..pours.size {
    if pours[beat] != 'h' { continue }
    expect Replay.of(Sheet { ..sheet, pours: "{pours[..beat]}c{pours[beat + 1..]}" }) is none
  }
}

test "a page can't be watched if its pours are missing, too few, too many or nonsense" {
  sheet = sample_sheet()
  pours = sheet.pours else ""
  expect Replay.of(Sheet { ..sheet, pours: none }) is none
  damaged = each("", pours[..199], "{pours}c", "{pours[..199]}x", "{pours[..198]}é")
  expect Replay.of(Sheet { ..sheet, pours: damaged }) is none
}

test "a page can't be watched if any of its figures isn't what its pours lead to" {
  var sheet = sample_sheet()
  match each(0..5) {
    0 => sheet.ledger.to_fern += 1
    1 => sheet.entries[1].opinion.too_hot += 1
    2 => sheet.entries[0].readings[20] += 1
    3 => _ = sheet.entries.pop()
    else => sheet.pours = sheet_after_holding(:tuesday, 40).pours
  }

  expect Replay.of(sheet) is none
}
