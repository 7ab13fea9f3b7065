// The day that's being played, its clock and its button.
import ./button { Button, Holder }
import ./game { Game }
import ./guest_book { Sheet }
import ./records
import ./routine { beats_per_second }
import ./settings
import ./week { Day }

pub type Phase = ready | playing | paused | closing | closed

const beat_ms = 1000.0 / F64(beats_per_second)

pub var phase = Phase.ready
pub var game = Game(:monday)
var button = Button()
var has_seen_chalk = false

// The time that the picture shows, in beats. Each beat is played as this reaches its start.
pub var time = 0.0

pub live is_pouring_hot = @button.is_down()
pub live glide = @game.glide(@time)

pub fn choose_day(day: Day) {
  @game = Game(day)
  @time = 0.0
  @button = Button()
  @has_seen_chalk = false
  @phase = :ready
}

pub fn restart() { choose_day(@game.day) }

// A press also starts the day, or carries on with it.
pub fn press(holder: Holder) {
  if @phase is :closing | :closed { return }
  @phase = :playing
  @button.press(holder)
}

pub fn release(holder: Holder) { @button.release(holder) }

pub fn pause() {
  @button = Button()
  if @phase == :playing { @phase = :paused }
}

pub fn toggle_pause() {
  if @phase == :paused { @phase = :playing } else { pause() }
}

// Nobody should come back to a scalded penguin. Besides, a key that's let go in another window is
// never reported.
task pause_when_away {
  loop {
    await Window.wait_for(["blur", "visibilitychange"])
    pause()
  }
}

task notice_chalk {
  run while settings.shows_chalk and @phase is :playing | :paused

  @has_seen_chalk = true
}

task keep_time {
  run while @phase == :playing

  var last_frame = await Window.next_frame()
  loop {
    now = await Window.next_frame()

    // However long a frame takes, the player doesn't miss a beat.
    advance(min((now - last_frame) / beat_ms, 1.0))
    last_frame = now
  }
}

fn advance(beats: F64) {
  @time += beats
  if @time < F64(@game.shift.beat) { return }
  if @game.is_over() { close() } else { @game.step(edit @button) }
}

fn close() {
  @time = F64(@game.shift.beat)
  @button = Button()
  @phase = :closing
  records.write(Sheet.of(@game.day, @game.shift, not @has_seen_chalk))
}

pub fn lock_up() { @phase = :closed }
