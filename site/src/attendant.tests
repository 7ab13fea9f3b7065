import ./opinion { Ducks, Opinion }
import ./week { Day }

// Plays a whole day. `player` is given the shift, and what they fed it last.
fn ducks_for(day: Day, player: fn(Shift, Heat) -> Heat) -> Ducks {
  var now = day.shift(), feed = Heat.cold
  while now.beat < day.beats() {
    feed = player(now, feed)
    now.step(feed)
  }

  opinion.ducks(now.bathers.map(bather => Opinion.of(bather)))
}

test "every day can be won, with less than one press of the button a second" {
  day = each(Day.all)
  route = Route(day)

  // On the page, it takes a press to start a day, so the first measure is always hot.
  starts_hot = each(false, true)
  var presses = 0
  ducks = ducks_for(day, (now, last_feed) => {
    var feed = choose(now, route, day.beats(), last_feed)
    if starts_hot and now.beat == 0 { feed = :hot }
    if feed == :hot and last_feed == :cold { presses += 1 }
    feed
  })

  expect ducks == 3 and presses < day.seconds
}

test "no day gives a duck for leaving the button alone, or for leaning on it" {
  day = each(Day.all)
  expect ducks_for(day, (_, _) => :cold) == 0
  expect ducks_for(day, (_, _) => :hot) == 0
}

test "after Monday, no day gives a duck for tapping steadily without looking" {
  day = each(Day.all[1..])
  hot_beats = each(1..4)
  expect ducks_for(day, (now, _) => if now.beat % 4 < hot_beats { :hot } else { :cold }) == 0
}
