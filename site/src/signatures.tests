import test_tabs { css }
import ./helpers { open_book_at }
import ./opinion { Opinion }
import ./sample_days { middling_sheet, sheet_after_holding }

with test_tabs

test "each guest's face and chart in the book are their own" {
  shivered = Entry {
    opinion: Opinion { guest: :cat, pleasant: 1, too_cold: 2, too_hot: 0 },
    readings: [35, 30, 20],
  }

  boiled = Entry {
    opinion: Opinion { guest: :penguin, pleasant: 1, too_cold: 0, too_hot: 2 },
    readings: [12, 20, 30],
  }

  tab = open_book_at(Sheet { ..middling_sheet, entries: [shivered, boiled] })

  // The Duchess's chart runs from 47 degrees at the top, and she likes 32 to 38.
  expect tab.count(css("dialog li:first-child .cheek.freezing")) == 2
  expect tab.attribute(css("li:first-child .chart .band"), "y") == "8.5"
  expect tab.attribute(css("li:first-child .chart .band"), "height") == "7"
  expect tab.attribute(css("li:first-child polyline"), "points") == "0,12 1,17 2,27"

  // Pip's runs from 32, and he likes 8 to 16.
  expect tab.count(css("dialog li:last-child .cheek.scalded")) == 2
  expect tab.attribute(css("li:last-child .chart .band"), "y") == "15.5"
  expect tab.attribute(css("li:last-child polyline"), "points") == "0,20 1,12 2,2"
}

test "a guest who was both too hot and too cold has a face of their own" {
  tab = open_book_at(sheet_after_holding(:monday, 80))
  expect tab.texts(css(".signed")) == ["Mr. Yuzu, happy 34% of the time"]
  expect tab.count(css("dialog .dizzy")) == 1
  expect tab.count(css("dialog .cheek")) == 2
  expect tab.count(css("dialog .cheek.frozen")) == 1
    and tab.count(css("dialog .cheek.flushed")) == 1
}
