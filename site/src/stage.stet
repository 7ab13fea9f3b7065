// What the picture shows: a game, and a moment in it. Each kind of play puts its own game here.
import ./button { Button }
import ./demo
import ./game { Game }

pub var game = demo.opening_game()

// The time is in beats. Each beat is played as this reaches its start.
pub var time = F64(@game.shift.beat)

pub live glide = @game.glide(@time)

// Changes the game, while the time runs on.
pub fn show(take game: Game) { @game = game }

// Shows a game from the start of its next beat.
pub fn start(take game: Game) {
  @game = game
  @time = F64(@game.shift.beat)
}

// Shows the last instant of the beat that was just played, in which the taps that drew are still
// running. So a beat looks the same however it was reached.
pub fn hold_still() {
  is_running = @game.shift.beat > 0 and not @game.is_over()
  @time = F64(@game.shift.beat) - (if is_running { 1.0 / 64.0 } else { 0.0 })
}

pub fn pass_time(beats: F64) { @time += beats }

pub fn is_beat_due() -> Bool { @time >= F64(@game.shift.beat) }

pub fn step(edit button: Button) { @game.step(edit button) }

pub fn pull() { @game.pull() }
