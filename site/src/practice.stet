// Practice takes over a replay at one of its beats, after a count of three. Nothing of it is kept.
import ./attempt { Attempt }
import ./replay { Replay }
import ./routine { Beat, beats_per_second }
import ./speaker
import ./stage
import ./tune

const count_beats = F64(3 * beats_per_second)

pub type Practice {
  pub readonly original: Replay,
  pub readonly from: Beat,
  pub attempt: Attempt,
  // This runs on the day's clock, in beats, so whatever pauses a day pauses the count.
  count_left: F64 = 0.0,
}

pub fn Practice.set_up(original: Replay, from: Beat) -> Practice {
  var practice = Practice { original, from, attempt: Attempt() }
  practice.start_over()
  practice
}

// The player may hold the button all through a new count.
pub fn Practice.start_over(edit self) {
  stage.show(@original.at(@from))
  stage.hold_still()
  @count_left = count_beats
  @attempt.start()
  speaker.wake()
  Window.focus("pour")
}

// This is 3, 2 or 1 during the count, and otherwise 0.
pub fn Practice.count(self) -> Int {
  (@count_left / F64(beats_per_second)).ceil().to_int() else panic("it's from 0 to 3")
}

pub fn Practice.count_down(edit self, beats: F64) {
  @count_left = max(@count_left - beats, 0.0)

  // A press that ends before the count does pours nothing.
  @attempt.forget_ended_press()
}

pub fn Practice.next_beat(edit self) {
  if stage.game.is_over() { return @attempt.close() }
  @attempt.pour()
  speaker.sound(tune.notes(stage.game))
}
