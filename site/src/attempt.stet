// The player's go at the game that's on the stage: the big button, pauses and closing time. These
// are the same in an ordinary day and in practice.
import ./button { Button, Holder }
import ./speaker
import ./stage
import ./tune

// It's `closing` from the bell until the guests have signed.
pub type Phase = ready | playing | paused | closing | closed

pub type Attempt { pub readonly phase: Phase, button: Button }

pub fn Attempt.new() -> Attempt { Attempt { phase: :ready, button: Button() } }

// This needs no first press, and leaves the button as it is.
pub fn Attempt.start(edit self) { @phase = :playing }

pub fn Attempt.is_under_way(self) -> Bool { @phase is :playing | :paused }

pub fn Attempt.is_pouring_hot(self) -> Bool { @phase == :playing and @button.is_down() }

// A press also starts the day, or carries on with it.
pub fn Attempt.press(edit self, holder: Holder) {
  if @phase is :closing | :closed { return }
  @phase = :playing
  @button.press(holder)
  speaker.wake()
}

pub fn Attempt.release(edit self, holder: Holder) { @button.release(holder) }

pub fn Attempt.forget_ended_press(edit self) { @button.forget_ended_press() }

pub fn Attempt.toggle_pause(edit self) {
  match @phase {
    :playing => @phase = :paused
    :paused => @phase = :playing
    :ready | :closing | :closed => {}
  }
}

// A key or a finger that's lifted in another window, or behind a dialog, may never be reported. So
// this lets go of the button as it pauses.
pub fn Attempt.step_away(edit self) {
  @button.release_all()
  if not @is_under_way() { return }

  // At 0:00 there's nothing left to come back to.
  if stage.game.is_over() { @close() } else { @phase = :paused }
}

pub fn Attempt.pour(edit self) { stage.step(edit @button) }

// This leaves the button as it is, since the player may hold it into a new attempt at practice.
pub fn Attempt.close(edit self) {
  stage.hold_still()
  @phase = :closing
  speaker.sound(tune.closing_bell)
}

pub fn Attempt.lock_up(edit self) { @phase = :closed }
