fn hot_slots(pipe: Pipe) -> List<Int> {
  var slots = List<Int>()
  for slot, measure in pipe.measures {
    if measure.heat == :hot { slots.push(slot) }
  }

  slots
}

test "a hot stretch travels down the pipe in one piece" {
  var pipe = Pipe()
  for _ in 0..3 { _ = pipe.draw(39, :hot) }
  for _ in 0..10 { _ = pipe.draw(39, :cold) }
  expect hot_slots(pipe) == [10, 11, 12]
}

test "a tap takes what's beside it, and the water beyond it stands still" {
  var pipe = Pipe()
  for _ in 0..3 { _ = pipe.draw(39, :hot) }
  for _ in 0..10 { _ = pipe.draw(39, :cold) }
  expect pipe.draw(11, :cold) == Measure { serial: 41, heat: :hot }
  expect pipe.draw(11, :cold) == Measure { serial: 42, heat: :hot }
  expect pipe.draw(11, :cold) == Measure { serial: 43, heat: :cold }
  expect hot_slots(pipe) == [12]
}

test "all that's fed in is either in the pipe or drawn, and is as hot as it was" (
  steps: List<(Slot, Heat)>,
) {
  var pipe = Pipe(), fed = List.filled(length, Heat.cold)
  for (slot, feed) in steps {
    _ = pipe.draw(slot, feed)
    fed.push(feed)
  }

  found = (pipe.measures + pipe.draws.map(draw => draw.measure)).sorted_by(it => it.serial)
  expect found == List.filled_by(fed.size, serial => Measure { serial, heat: fed[serial] })
}
