import ./water { Heat }

test "on Monday, Mr. Yuzu gets sixteen measures, and then the fern gets eight" {
  route = Route(:monday)
  expect route.taker(41) is none
  for serial in 42..58 { expect route.taker(serial) == 0 }
  for serial in 58..66 { expect route.taker(serial) is none }
  expect route.taker(66) == 0
}

// The player's choices repeat until closing time.
fn feed_at(beat: Int, choices: [Heat]) -> Heat {
  if choices.is_empty() { :hot } else { choices[beat % choices.size] }
}

test "whatever is poured, each measure goes where the route says" (day: Day, choices: List<Heat>) {
  route = Route(day)
  var now = day.shift()
  while now.beat < day.beats() { now.step(feed_at(now.beat, choices)) }
  for draw in now.pipe.draws {
    taker = route.taker(draw.measure.serial)
    expect draw.slot == (taker.map(i => now.bathers[i].booking.slot) else shift.drain)
  }

  for measure in now.pipe.measures { expect route.taker(measure.serial) is none }
}

test "whatever is poured next, each tub gets to where it was heading" (
  day: Day,
  asked_at: u8,
  beats_since_pull: u8?,
  choices: List<Heat>,
) {
  var now = day.shift()
  for beats_left in reverse 0..=min(Int(asked_at), day.beats()) {
    if beats_since_pull is some(since) and since == beats_left { now.pull() }
    if beats_left > 0 { now.step(feed_at(now.beat, choices)) }
  }

  heading = outlook(now, day.beats())
  first_new = now.pipe.entered

  // For each slot, the beat in which it first draws water that was poured after the forecast.
  var arrivals = Map<Int, Int>()
  while now.beat < day.beats() {
    now.step(feed_at(now.beat, choices))
    for draw in now.pipe.draws[max(0, now.pipe.draws.size - 5)..] {
      if draw.measure.serial >= first_new { _ = arrivals.get_or_insert(draw.slot, now.beat - 1) }
    }
  }

  for i, bather in now.bathers {
    arrival = arrivals.get(bather.booking.slot) else day.beats()
    expect heading[i] == bather.history[arrival - 1]
  }
}
