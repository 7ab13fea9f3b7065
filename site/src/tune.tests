import ./button { Button }

test "the drain is silent, a tap drips, and a guest grumbles once as the tub goes wrong" {
  var monday = Game(:monday), button = Button(), pitches = List<List<F64>>()
  for _ in 0..36 {
    monday.step(edit button)
    pitches.push(notes(monday).map(note => note.pitch))
  }

  expect pitches[..32].all(beat => beat.is_empty())
  expect pitches[32..] == [[587.4], [587.4], [587.4, 185.0, 155.6], [587.4]]
}
