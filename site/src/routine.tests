const sample = Routine { first: 5, open: 2, shut: 3 }

test "a tap waits, and then opens and shuts by turns" {
  expect sample.opening(0) == Stretch { start: 20, end: 28 }
  expect sample.opening(27) == Stretch { start: 20, end: 28 }
  expect sample.opening(28) == Stretch { start: 40, end: 48 }
  expect sample.openings(27, 60) == [Stretch { start: 20, end: 28 }, Stretch { start: 40, end: 48 }]
}

type Few = Int where 1 <= it <= 12

test "the tap, and the timetable that's shown for it, agree with counting off the beats" (
  first: Few,
  open: Few,
  shut: Few,
) {
  routine = Routine { first, open, shut }
  var counted = List.filled(first * 4, false)
  while counted.size < 200 {
    counted.grow_by(open * 4, true)
    counted.grow_by(shut * 4, false)
  }

  shown = routine.openings(0, 200)
  for beat in 0..200 {
    expect routine.is_open(beat) == counted[beat]
    expect shown.any(opening => opening.start <= beat < opening.end) == counted[beat]
  }
}
