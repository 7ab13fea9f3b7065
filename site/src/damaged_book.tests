// What the page makes of a saved book that's damaged. rescue.tests tries the reading by itself.
import json
import test_tabs { BrowserTab, TabStorageArea, css, open_tab }
import ./helpers {
  open_and_read_book, open_game, play_cold, put_book, read_book, saved_book, sheets_saved,
}
import ./week { Day }

with test_tabs

// These write a book's text by hand, as the game has always saved it.
fn entry(guest: Str = "capybara", readings: Str = "41,40") -> Text {
  `{"opinion":{"guest":"`
    + guest
    + `","pleasant":1,"too_cold":0,"too_hot":0},"readings":[`
    + readings
    + "]}"
}

// A sheet can be told by its count of hot measures, which is its `mark`.
fn sheet_text(mark: Int, entries: Str = entry()) -> Text {
  `{"day":"monday","is_by_eye":false,"entries":[`
    + entries
    + `],"ledger":{"hot":`
    + "{mark}"
    + `,"cold":0,"to_tubs":0,"to_fern":0}}`
}

fn award(day: Str, ducks: Int, is_by_eye: Bool) -> Text {
  `{"day":"` + day + `","ducks":` + "{ducks}" + `,"is_by_eye":` + "{is_by_eye}}"
}

const sample_sheets: List<Text> = [sheet_text(1), sheet_text(2), sheet_text(3)]
const sample_awards: List<Text> = [award("monday", 3, false), award("friday", 3, true)]

fn book_text(
  sheets: [Text] = sample_sheets,
  torn_out: Str = "0",
  awards: [Text] = sample_awards,
) -> Text {
  `{"sheets":[`
    + sheets.join(",")
    + `],"torn_out":`
    + torn_out
    + `,"awards":[`
    + awards.join(",")
    + "]}"
}

// The first screen, on a visit that finds this text saved. The tab has few frames and no sound, so
// that a day passes quickly.
fn visit_with(text: Str, area: TabStorageArea = :unsent) -> BrowserTab {
  tab = open_tab("/")
  put_book(tab, text, area: area, is_heard: false)
  tab.reload()
  tab.set_frame_rate(4)
  tab.click("Sound")
  tab
}

fn finish_tuesday(tab: BrowserTab) {
  tab.click(css("nav button:nth-child(2)"))
  play_cold(tab)
}

fn has_both_awards(tab: BrowserTab) -> Bool {
  tab.is_visible("Monday, 3 of 3 ducks") and tab.is_visible("Friday, 3 of 3 ducks, gold seal")
}

test "a page that can't be read costs nothing else, and the next day saves what was rescued" {
  set_time_limit(2m)
  text =
    book_text(sheets: [sheet_text(1), sheet_text(2, entries: entry(guest: "otter")), sheet_text(3)])
  tab = visit_with(text, area: each(TabStorageArea.unsent, TabStorageArea.local))
  expect has_both_awards(tab) and open_and_read_book(tab) == ([1, 3], true)

  // The day's one press pours one hot measure.
  finish_tuesday(tab)
  expect tab.texts(css("dialog h2")) == ["Tuesday"] and read_book(tab) == ([1, 3, 1], true)
  expect open_and_read_book(tab) == ([1, 3, 1], true)
  tab.reload()
  expect has_both_awards(tab) and open_and_read_book(tab) == ([1, 3, 1], false)
}

test "a page with no signatures, or with a reading that no tub can have, is left out" {
  entries = each(
    entry(readings: "41,9223372036854775807"),
    entry(readings: "61"),
    entry(readings: "41,4,41"),
    "",
  )

  tab = visit_with(book_text(sheets: [
    sheet_text(1),
    sheet_text(2),
    sheet_text(3, entries: entries),
  ]))
  expect has_both_awards(tab) and open_and_read_book(tab) == ([1, 2], true)
}

test "a page with readings of 5 and 60 is sound" {
  tab = visit_with(book_text(sheets: [
    sheet_text(1),
    sheet_text(2),
    sheet_text(3, entries: entry(readings: "5,60")),
  ]))
  expect has_both_awards(tab) and open_and_read_book(tab) == ([1, 2, 3], false)
}

test "a page that one guest has signed twice is sound, and shows both signatures" {
  tab = visit_with(book_text(sheets: [sheet_text(1, entries: "{entry()},{entry()}")]))
  tab.click("Guest book")
  expect tab.count(css(".signed")) == 2 and read_book(tab) == ([1], false)
}

test "an award that can't be read costs nothing else" {
  tab = visit_with(book_text(awards: [award("monday", 3, false), award("friday", 7, true)]))
  expect tab.is_visible("Monday, 3 of 3 ducks") and tab.is_visible("Friday, 0 of 3 ducks")
  expect open_and_read_book(tab) == ([1, 2, 3], true)
}

test "a full book with an absurd count of torn-out pages takes another day" {
  set_time_limit(2m)
  sheets = List.filled_by(50, i => sheet_text(100 + i))
  tab = visit_with(book_text(sheets: sheets, torn_out: "72057594037927936"))
  finish_tuesday(tab)
  expect tab.texts(css("dialog h2")) == ["Tuesday"]
  expect read_book(tab) == (List.filled_by(49, i => 101 + i) + [1], true)
  expect has_both_awards(tab) and sheets_saved(tab) == 50
  expect (saved_book(tab) else "").contains(`"torn_out":1,`)
}

test "a book whose text is cut short is blank, and says that it got wet" {
  text = book_text()
  area = each(TabStorageArea.unsent, TabStorageArea.local)
  tab = visit_with(text[..text.size - 20], area: area)
  expect tab.is_visible("Monday, 0 of 3 ducks") and open_and_read_book(tab) == ([], true)
}

test "on a first visit the book is blank, and dry" {
  expect open_and_read_book(open_tab("/")) == ([], false)
}

type SheetState =
  | as_written
  | with_reading(Int)
  | with_extreme_figures
  | with_a_new_field
  | signed_twice
  | unsigned
  | with_one_strange_guest
  | with_a_name_repeated
  | nested_too_deep
  | replaced_by(json.Sample)

// A sheet's text in this state, and whether it's sound.
fn sheet_in(state: SheetState, mark: Int) -> (Text, Bool) {
  match state {
    :as_written => (sheet_text(mark), true)
    :with_reading(degrees) => {
      second = entry(guest: "cat", readings: "41,{degrees}")
      (sheet_text(mark, entries: "{entry()},{second}"), 5 <= degrees <= 60)
    }
    :with_extreme_figures => {
      most = ":72057594037927936"
      (sheet_text(mark, entries: entry(readings: "").replace(":0", most).replace(":1", most)), true)
    }
    :with_a_new_field => (sheet_text(mark).replace(`"day"`, `"weather":"fine","day"`), true)
    :signed_twice => (sheet_text(mark, entries: "{entry()},{entry()}"), true)
    :unsigned => (sheet_text(mark, entries: ""), false)
    :with_one_strange_guest =>
      (sheet_text(mark, entries: "{entry()},{entry(guest: "otter")}"), false)
    :with_a_name_repeated => (sheet_text(mark).replace(`"day"`, `"day":"friday","day"`), false)
    :nested_too_deep => (sheet_text(mark, entries: "[".repeat(20_000) + "]".repeat(20_000)), false)
    :replaced_by(other) => (other.tree().json(), false)
  }
}

type AwardState = of_ducks(Int) | replaced_by(json.Sample)
type CountState = of_sheets(Int) | a_billion | just_over_a_billion | in_words

type Saved {
  sheets: List<SheetState>,
  awards: List<AwardState>,
  torn_out: CountState,
  is_earlier: Bool,
} where sheets.size <= 6 and awards.size <= 7

test "whatever is wrong with a book's parts, all that's sound shows, in order" (kept: Saved) {
  set_time_limit(2m)
  var sheets = List<Text>(), sound = List<Int>()
  for mark, state in kept.sheets {
    (text, is_sound) = sheet_in(state, mark)
    sheets.push(text)
    if is_sound { sound.push(mark) }
  }

  // Each award is for a day of its own.
  var awards = List<Text>(), ducks = List.filled(7, 0), has_lost_award = false
  for i, state in kept.awards {
    awards.push(match state {
      :of_ducks(count) => award(Day.all[i].name, count, false)
      :replaced_by(other) => other.tree().json()
    })

    if state is :of_ducks(count) and 0 <= count <= 3 {
      ducks[i] = count
    } else {
      has_lost_award = true
    }
  }

  (torn_out, is_count_sound) = match kept.torn_out {
    :of_sheets(count) => ("{count}", 0 <= count <= 1_000_000_000)
    :a_billion => ("1000000000", true)
    :just_over_a_billion => ("1000000001", false)
    :in_words => (json.quote("three"), false)
  }

  text = book_text(sheets: sheets, torn_out: torn_out, awards: awards)
  tab = visit_with(text, area: if kept.is_earlier { :local } else { :unsent })
  for i, day in Day.all { expect tab.is_visible("{day.title}, {ducks[i]} of 3 ducks") }
  expect open_and_read_book(tab)
    == (sound, sound.size < sheets.size or has_lost_award or not is_count_sound)
}

test "damage to the whole list of pages or of awards costs only that list" {
  (sound, damaged) = each(
    (`"sheets"`, `"sheats"`),
    (`"sheets":`, `"sheets":7,"spare":`),
    (`"awards"`, `"awords"`),
    (`"awards":`, `"awards":null,"spare":`),
  )

  has_sheets = not sound.contains("sheets")
  tab = visit_with(book_text().replace(sound, damaged))
  expect has_both_awards(tab) == not has_sheets
  expect open_and_read_book(tab) == (if has_sheets { [1, 2, 3] } else { [] }, true)
}

test "a book with no list of awards keeps its page, gives the day no ducks, and is dry" {
  perfect = sheet_text(1).replace(`"pleasant":1`, `"pleasant":180`).replace("false", "true")
  tab = visit_with(`{"sheets":[` + perfect + "]}")
  expect tab.is_visible("Monday, 0 of 3 ducks")
  tab.click("Guest book")
  expect tab.name_of(css("dialog .ducks")) == "3 of 3 ducks"
  expect tab.texts(css(".advice"))
    == ["Every duck, and not a chalk mark in sight. The attendant is speechless."]
  expect read_book(tab) == ([1], false)
}

test "a book with no list of pages is blank, keeps its award, and is dry" {
  tab = visit_with(`{"awards":[` + award("monday", 3, true) + "]}")
  expect tab.is_visible("Monday, 3 of 3 ducks, gold seal")
    and tab.is_visible("Take over on Tuesday")
  expect open_and_read_book(tab) == ([], false)
}

test "once this version has a book, the earlier one's counts for nothing" {
  (older, own, shown) = each(
    ("?", book_text(), (List.filled_by(3, i => i + 1), false)),
    (book_text(), "?", (List<Int>(), true)),
  )

  tab = visit_with(older, area: :local)
  put_book(tab, own)
  tab.reload()
  expect open_and_read_book(tab) == shown
}

test "a book that's damaged during a day is rescued, whether or not the tab hears of it" {
  set_time_limit(2m)
  tab = visit_with(book_text())
  damaged = book_text(sheets: [sheet_text(1), "null", sheet_text(3)])
  put_book(tab, damaged, is_heard: each(true, false))
  finish_tuesday(tab)
  expect has_both_awards(tab) and read_book(tab) == ([1, 3, 1], true)
}

test "two tabs that rescue a book together both sign it, and both say that it got wet" {
  set_time_limit(2m)
  first = visit_with(book_text(sheets: [sheet_text(2), "null"]))
  second = open_tab("/")
  second.set_frame_rate(4)
  first.click(css("nav button:nth-child(2)"))
  first.press("space")
  finish_tuesday(second)
  expect read_book(first) == ([2, 1, 1], true) and read_book(second) == ([2, 1, 1], true)
}

test "when a rescued book is saved, the browser keeps a copy of the damaged text" {
  set_time_limit(2m)
  text = each("?", book_text(sheets: [sheet_text(2), "null"]))
  tab = visit_with(text)
  finish_tuesday(tab)
  expect tab.stored(:unsent, "guest-book.replaced") == text
}

test "a saved book that can't be read starts afresh" {
  tab = open_game()
  put_book(tab, `{"sheets": 7}`)
  play_cold(tab)
  expect tab.texts(css(".signed")) == ["Mr. Yuzu, happy 18% of the time"]
}
