// Watching a replay. Nobody holds the button, and there's no closing time.
import ./replay { Replay }
import ./routine { Beat }
import ./speaker
import ./stage
import ./tune

pub type Watching { pub readonly replay: Replay, pub readonly is_playing: Bool = false }

pub fn Watching.set_up(replay: Replay, beat: Beat) -> Watching {
  var watching = Watching { replay }
  watching.move_to(beat)
  Window.focus("beat")
  watching
}

// The valve shows the last water to enter.
pub fn is_pouring_hot() -> Bool { stage.game.shift.pipe.measures[0].heat == :hot }

// A move past either end only pauses it.
pub fn Watching.move_to(edit self, beat: Int) {
  if 0 <= beat <= @replay.last_beat() { stage.show(@replay.at(beat)) }
  @pause()
}

pub fn Watching.pause(edit self) {
  stage.hold_still()
  @is_playing = false
}

pub fn Watching.can_toggle_pause(self) -> Bool { @is_playing or not stage.game.is_over() }

pub fn Watching.toggle_pause(edit self) {
  if not @can_toggle_pause() { return }
  if @is_playing { return @pause() }
  @is_playing = true

  // On a later visit, no press of the button may have allowed sound yet.
  speaker.wake()
}

pub fn Watching.next_beat(edit self) {
  if stage.game.is_over() { return @pause() }
  stage.show(@replay.at(stage.game.shift.beat + 1))
  speaker.sound(tune.notes(stage.game))
}
