import ./guest_book { Entry, Ledger }
import ./opinion { Opinion }
import ./week { Day }

type Reading = Int where 5 <= it <= 60
type Signatures = List<(Opinion, List<Reading>)> where it.size >= 1
type TornOut = Int where 0 <= it <= 1_000_000_000

test "a sound book opens just as it was saved" (
  pages: List<(Day, Bool, Signatures, Ledger, Text?)>,
  torn_out: TornOut,
  awards: List<Award>,
) {
  sheets = pages.map(((day, is_by_eye, signatures, ledger, pours)) => {
    entries =
      signatures.map(((opinion, shown)) => Entry { opinion, readings: shown.map(it => Int(it)) })
    Sheet { day, is_by_eye, entries, ledger, pours }
  })

  book = Book { sheets, torn_out, awards }
  expect read(json.encode(book)) == book

  // A field that some later version adds sends it the long way, a part at a time.
  expect read(json.merged(json.encode(book), `{"cover":"red"}`)) == book
}

// The whole week, with no hot water.
fn played_book() -> Book {
  var book = Book {}
  for day in Day.all {
    var shift = day.shift()
    for _ in 0..day.beats() { shift.step(:cold) }
    book.add(Sheet.of(day, shift, false))
  }

  book
}

test "every day's page reads back" {
  book = played_book()
  expect book.sheets.size == 7 and read(json.encode(book)) == book
}

test "wherever its text is cut short, a book is blank and wet" {
  week = played_book()
  text = json.encode(Book { ..week, sheets: week.sheets[..1] })
  for size in 0..text.size { expect read(text[..size]) == Book { got_wet: true } }
}

test "a text that isn't a book at all gives one that's blank and wet" {
  expect read(each("null", "[]", "7", `{"shelves":[]}`)) == Book { got_wet: true }
}

fn expect_to_survive(pours: Str) {
  week = played_book()
  book = Book { ..week, sheets: week.sheets[..2] }
  var found = read(json.encode(book).replace(`"ledger"`, `"pours":` + pours + `,"ledger"`))
  for edit sheet in found.sheets { sheet.pours = none }
  expect found == book
}

test "whatever stands for a page's pours, no page is lost and the book is dry" (
  pours: json.Sample,
) {
  expect_to_survive(pours.tree().json())
}

test "nor do pours that are repeated, too deep, too large or half a character cost a page" {
  deep = "[".repeat(20_000) + "]".repeat(20_000)
  expect_to_survive(each(`"h","pours":"c"`, `{"a":1,"a":2}`, deep, "1e999999", `"\ud800"`))
}
