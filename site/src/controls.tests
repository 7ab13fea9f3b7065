import test_tabs { BoundingBox, BrowserTab, css, open_tab, wait }
import ./week { Day }

with test_tabs

fn is_inside(inner: BoundingBox, outer: BoundingBox) -> Bool {
  inner.x >= outer.x
    and inner.x + inner.width <= outer.x + outer.width
    and inner.y >= outer.y
    and inner.y + inner.height <= outer.y + outer.height
}

fn window(width: Int, height: Int) -> BoundingBox {
  BoundingBox { x: 0.0, y: 0.0, width: F64(width), height: F64(height) }
}

test "on an upright phone, each day's note hides nothing, and gives its room back in play" {
  set_time_limit(2m)

  // The last two are the least room that the picture may have in play.
  (width, height, across, down) = each((360, 640, 294.0, 484.0), (390, 800, 324.0, 631.0))
  tab = open_tab("/")
  tab.set_frame_rate(1)
  tab.resize(width, height)
  for day in Day.all {
    tab.click("{day.title}, 0 of 3 ducks")
    note = tab.bounding_box(css(".note"))
    expect tab.texts(css(".note p")) == [day.note] and is_inside(note, window(width, height))
    for part in tab.bounding_boxes(css(".tub-card, .station, .water, .slate")) {
      expect not part.overlaps(note)
    }

    if day == :sunday {
      expect tab.texts(css("[data-guest=capybara] .status")) == ["Tap opens in 15 s"]
    }

    button = tab.bounding_box("Hot water")
    tab.press("space")
    picture = tab.bounding_box(css(".stage svg"))
    expect picture.width >= across and picture.height >= down
    expect tab.bounding_box("Hot water") == button
  }
}

test "in any window, a day's note is all in view, and lies over nothing" {
  set_time_limit(3m)
  width = each(360, 280, 320, 480, 568, 640, 810, 1140, 1920)
  tab = open_tab("/")
  tab.set_frame_rate(1)

  // These have the shortest note and the longest.
  day = each(Day.sunday, Day.saturday)
  for height in [320, 375, 480, 520, 640, 820, 1200] {
    tab.resize(width, height)
    tab.click("{day.title}, 0 of 3 ducks")
    note = tab.bounding_box(css(".note"))
    expect is_inside(note, window(width, height))
    expect is_inside(tab.bounding_box(css(".note p")), note)
    expect not tab.overflows_horizontally(css(".note, .note p"))
    for other in tab.bounding_boxes(css(".stage svg, h1, button, .clock")) {
      expect not other.overlaps(note)
    }

    // The first press moves no control, and never shrinks the picture.
    controls = tab.bounding_boxes(css("button"))
    picture = tab.bounding_box(css(".stage svg"))
    tab.press("space")
    expect tab.bounding_boxes(css("button")) == controls
    expect is_inside(picture, tab.bounding_box(css(".stage svg")))
  }
}
