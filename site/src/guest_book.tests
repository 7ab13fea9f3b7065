fn sheet(day: Day, comfort: Size, is_by_eye: Bool = false) -> Sheet {
  entry = Entry {
    opinion: Opinion { guest: :frog, pleasant: comfort, too_cold: 100 - comfort, too_hot: 0 },
    readings: [],
  }

  Sheet {
    day,
    is_by_eye,
    entries: [entry],
    ledger: Ledger { hot: 0, cold: 0, to_tubs: 0, to_fern: 0 },
  }
}

test "Monday's ledger accounts for every measure" {
  var monday = Day.monday.shift()
  for beat in 0..180 {
    monday.step(if beat < 10 { :hot } else { :cold })
  }

  written = Sheet.of(:monday, monday, false)

  // The tap is open for 20 seconds, at four measures a second, and shut for 25, at two.
  expect written.ledger == Ledger { hot: 5, cold: 125, to_tubs: 80, to_fern: 50 }
  expect written.entries[0].readings.size == 45

  // Three of the hot measures reach the tub in the ninth second, and then the cold begins.
  expect written.entries[0].readings[7..10] == [40, 41, 35]
}

test "the best result stands, even after its page has been torn out" {
  var book = Book {}
  book.add(sheet(:tuesday, 85))
  for _ in 0..max_sheets { book.add(sheet(:tuesday, 10)) }
  expect book.sheets.size == 50 and book.torn_out == 1
  expect book.sheets.all(it => it.ducks() == 0)
  expect book.best(:tuesday) == 2 and book.best(:monday) is none
}

test "a day is mastered only by three ducks and no chalk in the same game" {
  var book = Book {}
  book.add(sheet(:monday, 100))
  book.add(sheet(:monday, 90, is_by_eye: true))
  expect not book.is_mastered(:monday)
  book.add(sheet(:monday, 95, is_by_eye: true))
  expect book.is_mastered(:monday) and not book.is_mastered(:tuesday)
}

test "the day to play is the first without a duck" {
  var book = Book {}
  expect book.day_to_play() == :monday
  book.add(sheet(:monday, 60))
  book.add(sheet(:tuesday, 59))
  expect book.day_to_play() == :tuesday
  for day in Day.all { book.add(sheet(day, 60)) }
  expect book.day_to_play() == :sunday
}
