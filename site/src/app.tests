import test_tabs { BrowserTab, css, wait }
import ./helpers { hot_measures, open_game, start, touch_space }
import ./plain_day { PlainDay, PlainTub, Touch }
import ./week { Day }

with test_tabs

test "nothing that's pressed at random breaks the page" {
  set_time_limit(2m)
  open_game().run_random_steps(60)
}

test "on every day, each card, dial and page of the book shows what the plain rules give" {
  set_time_limit(5m)
  day = each(Day.all)
  tab = open_game(day: day)
  var plain = PlainDay(day)
  start(tab)
  plain.play(:hold)
  while plain.beat < day.seconds * 4 {
    touch = uneven_touch(plain.beat)
    touch_space(tab, touch, plain.is_held)
    wait(250ms)
    plain.play(touch)
    if plain.beat % 9 == 0 {
      expect hot_measures(tab) == plain.pipe.count(heat => heat == :hot)
      for tub in plain.tubs { expect_bay(tab, tub) }
    }
  }

  wait(2s)
  expect tab.texts(css(".signed"))
    == plain.tubs.map(tub => "{tub.guest().title}, happy {tub.percent_happy()}% of the time")
  expect tab.texts(css(".ledger")) == [
    "Measures in: {plain.hot} hot and {plain.cold} cold. Measures out: {plain.to_tubs} to the tubs and {plain.to_fern} to the fern.",
  ]
  for i, tub in plain.tubs {
    (low, high) = (tub.each_second().min() else 0, tub.each_second().max() else 0)
    expect tab.name_of(css("dialog li:nth-child({i + 1}) .chart"))
      == "Read once a second, the tub ranged from {low}° to {high}°"
  }
}

// The period is odd, so that taps fall both in beats when water enters and in beats when none does.
fn uneven_touch(beat: Int) -> Touch {
  match beat % 23 {
    0..=8 => :hold
    12 | 19 => :tap
    else => :let_go
  }
}

fn expect_bay(tab: BrowserTab, tub: PlainTub) {
  guest = tub.guest()
  own = "[data-guest={guest.name}]"
  degrees = tub.shown[tub.shown.size - 1]
  (lowest, highest) = (guest.favorite - guest.leeway, guest.favorite + guest.leeway)
  expect tab.texts(css("{own} .dial")) == ["{degrees}°"]
  expect tab.texts(css("{own} .likes")) == ["Likes {lowest}–{highest}°"]
  expect tab.texts(css("{own} .comfort")) == ["{tub.percent_happy()}%"]
  expect tab.count(css("{own}.station.pleasant")) == Int(lowest <= degrees <= highest)
  expect (tab.count(css("{own}.station .cheek.pleasant")) > 0) == (lowest <= degrees <= highest)
  expect tab.count(css("{own} .tap.is-open")) == Int(tub.is_open)
  expect (tab.attribute(css("{own} .hand"), "cy") == "8") == tub.is_open
}
