// A day that counts. It waits for the first press, and goes in the guest book at 0:00.
import ./attempt { Attempt }
import ./game { Game }
import ./records
import ./speaker
import ./stage
import ./tune
import ./week { Day }

pub type OrdinaryDay { pub attempt: Attempt, has_seen_chalk: Bool = false }

pub fn OrdinaryDay.set_up(day: Day) -> OrdinaryDay {
  stage.start(Game(day))
  Window.focus("pour")
  OrdinaryDay { attempt: Attempt() }
}

pub fn OrdinaryDay.see_chalk(edit self) { @has_seen_chalk = true }

pub fn OrdinaryDay.next_beat(edit self) {
  if stage.game.is_over() { return @attempt.close() }
  @attempt.pour()

  // The last beat's water is still moving, but the clock says 0:00 and the player may leave. An
  // ordinary day is never a rerun, but `write` asks for proof of that.
  game = stage.game
  if game.is_over() and not game.is_rerun { records.write(game, is_by_eye: not @has_seen_chalk) }
  speaker.sound(tune.notes(game))
}
