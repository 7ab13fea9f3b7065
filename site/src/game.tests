fn played(day: Day, beats: Int) -> Game {
  var game = Game(day), button = Button()
  for _ in 0..beats { game.step(edit button) }
  game
}

test "a tap of the button waits for the next measure, while the water is creeping" {
  var game = played(:monday, 1), button = Button()
  button.press(:pointer(1))
  button.release(:pointer(1))
  for _ in 0..4 { game.step(edit button) }
  expect game.shift.pipe.measures[..3].map(measure => measure.heat) == [:cold, :hot, :cold]
}

test "creeping water takes two beats to move a slot" {
  expect played(:monday, 3).glide(2.5) == 0.25
  expect played(:monday, 4).glide(3.5) == 0.75
  expect played(:monday, 4).move(41) == Move { serial: 41, from: -1, to: 0 }
}

test "when a tap draws, the water behind it moves in one beat, and the water beyond it doesn't" {
  game = played(:monday, 33)
  expect game.glide(32.5) == 0.5
  expect game.leaving().map(draw => (draw.slot, draw.measure.serial)) == [(13, 42)]
  expect game.move(43) == Move { serial: 43, from: 12, to: 13 }
  expect game.move(41) == Move { serial: 41, from: 14, to: 14 }
  expect game.move(58) == Move { serial: 58, from: -3, to: -2 }
}

test "nothing happens after closing time" {
  game = played(:monday, 500)
  expect game.is_over() and game.shift.beat == 180 and game.seconds_left() == 0
}
