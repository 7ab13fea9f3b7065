test "a measure counts for one part in twenty-five" {
  expect mixed(35_000, :hot) == 36_000
  expect mixed(30_000, :cold) == 29_000
}

test "a hot tub cools, and a cold one warms" {
  expect settled(40_000) == 39_970
  expect settled(10_000) == 10_020
  expect settled(22_000) == 22_000
}
