// The first screen, on which the attendant plays Sunday over and over, in silence.
import ./attendant
import ./button { Button }
import ./game { Game }
import ./routine { beats_per_second }
import ./stage

// The demo skips the start of the day, when little is happening.
const skipped_beats = 17 * beats_per_second

pub type Demo { button: Button }

pub fn Demo.new() -> Demo { Demo { button: Button() } }

pub fn opening_game() -> Game {
  var sunday = Game(:sunday), hers = Button()
  for _ in 0..skipped_beats {
    attendant.work_the_button(sunday, edit hers)
    sunday.step(edit hers)
  }

  sunday
}

pub fn Demo.is_pouring_hot(self) -> Bool { @button.is_down() }

pub fn Demo.next_beat(edit self) {
  if stage.game.is_over() { return stage.start(opening_game()) }
  attendant.work_the_button(stage.game, edit @button)
  stage.step(edit @button)
}

// She lets go of the button as a player would, but nothing pauses her.
pub fn Demo.step_away(edit self) { @button.release_all() }
