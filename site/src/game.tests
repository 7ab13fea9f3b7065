import ./guest_book { Ledger, Sheet }
import ./plain_day { Tugs }
import ./sample_days { Habits, play_habits, untouched_game }

test "a tap of the button waits for the next measure, while the water is creeping" {
  var game = untouched_game(:monday, 1), button = Button()
  button.press(:pointer(1))
  button.release(:pointer(1))
  for _ in 0..4 { game.step(edit button) }
  expect game.shift.pipe.measures[..3].map(measure => measure.heat) == [:cold, :hot, :cold]
}

test "nothing happens after closing time" {
  var game = untouched_game(:monday, 500)
  expect game.is_over() and game.shift.beat == 180 and game.seconds_left() == 0
  game.pull()
  expect game.shift.pulled_at is none
}

test "on Thursday, a pull at beat 52 lets in three measures a beat, and then two" {
  var game = Game(:thursday), button = Button(), entering = List<Int>()
  button.press(:pointer(1))
  for beat in 0..240 {
    if beat == 52 { game.pull() }
    if beat == 64 { button.release(:pointer(1)) }
    before = game.shift.pipe.entered
    game.step(edit button)
    entering.push(game.shift.pipe.entered - before)
  }

  expect entering[52..64] == [3, 3, 3, 3, 3, 3, 3, 3, 2, 2, 2, 2]
  expect Sheet.of(:thursday, game.shift, false).ledger
    == Ledger { hot: 62, cold: 168, to_tubs: 176, to_fern: 54 }
}

test "from the moment of a pull, the chalk shows who will get each measure" (day: Day, stop: u16) {
  var game = untouched_game(day, stop % day.beats()), button = Button()
  game.pull()
  marked = copy game
  while not game.is_over() {
    before = copy game
    game.step(edit button)
    first = before.shift.pipe.entered
    entering = List.filled_by(game.shift.pipe.entered - first, i => first + i)
    if entering.is_empty() { continue }
    expect forecast.size_of_next_water(before.shift) == entering.size
    expect before.route.next_beats_takers(before.shift)
      == entering.filter_map(it => marked.route.taker(it))
  }

  for draw in game.shift.pipe.draws {
    taker = day.bookings().first_where(booking => booking.slot == draw.slot)
    expect marked.guest_for(draw.measure.serial) == taker?.guest
  }

  for measure in game.shift.pipe.measures { expect marked.guest_for(measure.serial) is none }
}

test "any day, however it's played, goes as the plain rules say" (
  day: Day,
  habits: Habits,
  tugs: Tugs,
) {
  (game, plain) = play_habits(day, habits, tugs, (now, model) => {
    expect now.shift.pipe.measures.map(measure => measure.heat) == model.pipe
    expect now.shift.bathers.map(bather => Int(bather.tub))
      == model.tubs.map(tub => tub.thousandths)
  })

  expect game.is_over()
  sheet = Sheet.of(day, game.shift, false)
  expect sheet.ledger
    == Ledger { hot: plain.hot, cold: plain.cold, to_tubs: plain.to_tubs, to_fern: plain.to_fern }
  for i, tub in plain.tubs {
    (said, readings) = (sheet.entries[i].opinion, sheet.entries[i].readings)
    expect said.guest == tub.guest() and said.comfort() == tub.percent_happy()
    expect said.too_cold == tub.too_cold() and said.too_hot == tub.too_hot()
    expect readings == tub.each_second()
  }
}
