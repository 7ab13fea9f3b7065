test "holding feeds hot water, and letting go feeds cold" {
  var button = Button()
  expect button.take_feed() == :cold
  button.press(:pointer(1))
  expect button.take_feed() == :hot
  expect button.take_feed() == :hot
  button.release(:pointer(1))
  expect button.take_feed() == :cold
}

test "a tap between two beats counts once" {
  var button = Button()
  button.press(:keyboard(" "))
  button.release(:keyboard(" "))
  expect button.take_feed() == :hot
  expect button.take_feed() == :cold
}

test "the button stays down until the last finger lifts" {
  var button = Button()
  button.press(:pointer(1))
  button.press(:pointer(2))
  button.press(:pointer(2))
  button.release(:pointer(1))
  expect button.is_down()
  button.release(:pointer(2))
  expect not button.is_down()
}
