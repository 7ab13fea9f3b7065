import test_tabs { open_tab, wait }
import ./helpers { go_to, open_game, open_replay, play_cold, start }
import ./sample_days { sample_sheet }

// A browser drops the notes that come before it has allowed sound, so those fail the test.
shared type Ear { is_allowed: Bool = false }

Ear is Audio {
  fn allow(edit self) -> Audio.allow {
    @is_allowed = true
    :ok
  }

  fn play(self, _note: Note) { expect @is_allowed }
}

with test_tabs, Audio = Ear {}

test "muted, a whole day makes no sound, and otherwise it drips, grumbles and rings" {
  is_muted = each(true, false)
  tab = open_tab("/")
  tab.set_frame_rate(4)
  tab.click("Take over on Monday")
  if is_muted { tab.press("m") }
  play_cold(tab)

  // There are 80 drips, a grumble of two notes and a bell of three.
  expect Audio.play.calls.size == (if is_muted { 0 } else { 85 })
}

test "turning the sound on is heard without another press of the button" {
  tab = open_game()
  start(tab)
  tab.press("m")
  wait(8s)
  expect Audio.play.calls.size == 1
}

test "however the switch is worked, each beat of an open tap is heard just if it's on" {
  tab = open_game()
  var is_on = each(false, true)
  if is_on { tab.press("m") }
  by_key = each(false, true)
  start(tab)
  wait(7750ms)
  for beat in 0..16 {
    if beat % 3 == 1 {
      if by_key { tab.press("m") } else { tab.click("Sound") }
      is_on = not is_on
    }

    before = Audio.play.calls.size
    wait(250ms)
    expect (Audio.play.calls.size > before) == is_on
  }
}

test "a replay drips as it plays, but moving through it is silent" {
  tab = open_replay(sample_sheet())
  tab.press("m")
  for beat in [200, 60, 12] { go_to(tab, beat) }
  for key in ["right", "right", "left"] { tab.press(key) }
  wait(1s)
  expect Audio.play.calls.size == 0
  tab.press("p")
  wait(875ms)
  expect Audio.play.calls.size == 4
}
