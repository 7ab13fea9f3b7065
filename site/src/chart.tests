import test_tabs { css }
import ./helpers { open_book_at }
import ./sample_days { sheet_after_holding }

with test_tabs

test "a chart is labelled with its band's degrees, and the times at both ends" {
  (day, labels) = each(
    (Day.monday, "45° 37° 0:45 0:00"),
    (Day.saturday, "45° 37° 1:15 0:00 16° 8° 1:15 0:00 38° 32° 1:15 0:00 22° 14° 1:15 0:00"),
  )

  tab = open_book_at(sheet_after_holding(day, 80))
  expect tab.texts(css(".figure span")).join(" ") == labels

  // The degrees are on either side of their band's middle, and clear of each other.
  tab.resize(360, 640)
  degrees = tab.bounding_boxes(css(".band-ends span"))
  for i, band in tab.bounding_boxes(css(".chart .band")) {
    (high, low, middle) = (degrees[2 * i], degrees[2 * i + 1], band.y + band.height / 2.0)
    expect (high.y + high.height / 2.0 + low.y + low.height / 2.0 - 2.0 * middle).abs() < 1.0
    expect high.y + high.height <= low.y + 0.1
  }
}
