import ./button { Button }
import ./sample_days { untouched_game }

test "creeping water takes two beats to move a slot" {
  expect untouched_game(:monday, 3).glide(2.5) == 0.25
  expect untouched_game(:monday, 4).glide(3.5) == 0.75
  expect untouched_game(:monday, 4).move(41) == Move { serial: 41, from: -1, to: 0 }
}

test "when a tap draws, the water behind it moves in one beat, and the water beyond it doesn't" {
  game = untouched_game(:monday, 33)
  expect game.glide(32.5) == 0.5
  expect game.leaving().map(draw => (draw.slot, draw.measure.serial)) == [(13, 42)]
  expect game.move(43) == Move { serial: 43, from: 12, to: 13 }
  expect game.move(41) == Move { serial: 41, from: 14, to: 14 }
  expect game.move(58) == Move { serial: 58, from: -3, to: -2 }
}

test "during a pull, the water finishes each move within its beat" {
  beat = each(20, 21, 33)
  var game = untouched_game(:monday, beat), button = Button()
  game.pull()
  game.step(edit button)
  expect game.glide(F64(beat) + 0.5) == 0.5
}
