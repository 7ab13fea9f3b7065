test "Mr. Yuzu is pleased from 37 to 45 degrees, as the thermometer rounds them" {
  yuzu = Guest.capybara
  expect yuzu.feeling(31_499) == :freezing
  expect yuzu.feeling(31_500) == :chilly
  expect yuzu.feeling(36_499) == :chilly
  expect yuzu.feeling(36_500) == :pleasant
  expect yuzu.feeling(45_499) == :pleasant
  expect yuzu.feeling(45_500) == :stuffy
  expect yuzu.feeling(50_499) == :stuffy
  expect yuzu.feeling(50_500) == :scalded
}

test "the same water pleases one guest and not another" {
  expect Guest.all.map(guest => guest.feeling(27_000))
    == [:freezing, :scalded, :pleasant, :freezing, :stuffy, :chilly]
}
