import test_tabs { BoundingBox, BrowserTab, css, open_tab, wait }
import ./week { Day }

with test_tabs

fn is_inside(inner: BoundingBox, outer: BoundingBox) -> Bool {
  inner.x >= outer.x
    and inner.x + inner.width <= outer.x + outer.width
    and inner.y >= outer.y
    and inner.y + inner.height <= outer.y + outer.height
}

fn window(width: Int, height: Int) -> BoundingBox {
  BoundingBox { x: 0.0, y: 0.0, width: F64(width), height: F64(height) }
}

test "on an upright phone, each day's note hides nothing, and gives its room back in play" {
  set_time_limit(2m)

  // The last two are the least room that the picture may have in play.
  (width, height, across, down) = each((360, 640, 294.0, 484.0), (390, 800, 324.0, 631.0))
  tab = open_tab("/")
  tab.set_frame_rate(1)
  tab.resize(width, height)
  for day in Day.all {
    tab.click("{day.title}, 0 of 3 ducks")
    note = tab.bounding_box(css(".note"))
    expect tab.texts(css(".note p")) == [day.note] and is_inside(note, window(width, height))
    for part in tab.bounding_boxes(css(".tub-card, .station, .water, .slate")) {
      expect not part.overlaps(note)
    }

    if day == :sunday {
      expect tab.texts(css("[data-guest=capybara] .status")) == ["Tap opens in 15 s"]
    }

    button = tab.bounding_box("Hot water")
    tab.press("space")
    picture = tab.bounding_box(css(".stage svg"))
    expect picture.width >= across and picture.height >= down
    expect tab.bounding_box("Hot water") == button
  }
}
