// Pip's tap is open in beats 4 to 11, and Yuzu's in beats 8 to 15.
fn two_bathers() -> Shift {
  Shift([
    Booking { guest: :penguin, slot: 2, routine: Routine { first: 1, open: 2, shut: 100 } },
    Booking { guest: :capybara, slot: 6, routine: Routine { first: 2, open: 2, shut: 100 } },
  ])
}

fn serials_drawn(shift: Shift, slot: Slot) -> List<Int> {
  shift.pipe.draws.filter(draw => draw.slot == slot).map(draw => draw.measure.serial)
}

test "the water creeps while the taps are shut, and moves faster for each that's open" {
  var shift = two_bathers(), entering = List<Int>()
  for _ in 0..20 {
    before = shift.pipe.entered
    shift.step(:hot)
    entering.push(shift.pipe.entered - before)
  }

  expect entering == [1, 0, 1, 0, 1, 1, 1, 1, 2, 2, 2, 2, 1, 1, 1, 1, 1, 0, 1, 0]
}

test "two taps that are open together take turns at the same stretch" {
  var shift = two_bathers()
  for _ in 0..16 { shift.step(:hot) }
  expect serials_drawn(shift, drain) == [0, 1]
  expect serials_drawn(shift, 2) == [39, 40, 41, 42, 43, 45, 47, 49]
  expect serials_drawn(shift, 6) == [35, 36, 37, 38, 44, 46, 48, 50]
}

test "a tub gets the water that's beside its tap, and not the water that's being fed" {
  var shift = two_bathers()
  for _ in 0..5 { shift.step(:hot) }

  // Pip has had one cold measure that was in the pipe overnight, and Yuzu's tub has only cooled.
  expect shift.bathers[0].history == [12_016, 12_032, 12_048, 12_064, 11_798]
  expect shift.bathers[1].history == [40_969, 40_938, 40_907, 40_876, 40_845]
  shift.step(:cold)
  expect shift.bathers[0].tub == 13_739
}

test "a pull drains the far end in each of twelve beats, whatever the taps do, and only once" {
  var shift = two_bathers(), entering = List<Int>()
  for beat in 0..20 {
    if beat is 1 | 6 | 17 { shift.pull() }
    before = shift.pipe.entered
    shift.step(:hot)
    entering.push(shift.pipe.entered - before)
  }

  expect entering == [1, 1, 1, 1, 2, 2, 2, 2, 3, 3, 3, 3, 2, 1, 1, 1, 1, 0, 1, 0]
  expect List.filled_by(20, beat => shift.inflow(beat)) == entering
  expect serials_drawn(shift, drain) == List.filled_by(15, serial => serial)
}
