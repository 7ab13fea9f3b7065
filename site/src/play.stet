// The day that's being played, its clock and its button.
import ./attendant
import ./button { Button, Holder }
import ./game { Game }
import ./records
import ./routine { beats_per_second }
import ./settings
import ./speaker
import ./tune
import ./week { Day }

// In the demo, the attendant is playing.
pub type Phase = demo | ready | playing | paused | closing | closed

const beat_ms = 1000.0 / F64(beats_per_second)

// The demo skips the start of the day, when little is happening.
const demo_start = 17 * beats_per_second

pub var phase = Phase.demo
pub var game = demo_game()
var button = Button()
var has_seen_chalk = false

// The time that the picture shows, in beats. Each beat is played as this reaches its start.
pub var time = F64(demo_start)

pub live is_pouring_hot = @button.is_down() and @phase != :paused
pub live glide = @game.glide(@time)

pub fn choose_day(day: Day) {
  @game = Game(day)
  @time = 0.0
  @button = Button()
  @has_seen_chalk = false
  @phase = :ready
  Window.focus("pour")
}

pub fn restart() {
  if @phase != :demo { choose_day(@game.day) }
}

// A press also starts the day, or carries on with it.
pub fn press(holder: Holder) {
  if @phase is not :ready | :playing | :paused { return }
  @phase = :playing
  @button.press(holder)
  speaker.wake()
}

pub fn release(holder: Holder) {
  @button.release(holder)

  // On a touch screen, it's lifting a finger that allows sound.
  if holder is :pointer(_) { speaker.wake() }
}

fn pause() {
  if @phase == :playing { @phase = :paused }
}

// A key or a finger that's lifted in another window, or behind a dialog, may never be reported. So
// this lets go of the button as it pauses.
pub fn step_away() {
  @button.release_all()

  // At 0:00 there's nothing left to come back to.
  if @phase is :playing | :paused and @game.is_over() { close() } else { pause() }
}

pub fn toggle_pause() {
  if @phase == :paused { @phase = :playing } else { pause() }
}

// Nobody should come back to a scalded penguin.
task pause_when_away {
  // A phone can hide the page without taking its focus, which no page test can do.
  claim before Window.wait_for(events) { events.has("visibilitychange") }

  loop {
    await Window.wait_for(["blur", "visibilitychange"])
    step_away()
  }
}

task notice_chalk {
  run while settings.shows_chalk and @phase is :playing | :paused

  @has_seen_chalk = true
}

task keep_time {
  run while @phase is :playing | :demo
  restart on @phase

  if @phase == :demo and Window.matches_media("(prefers-reduced-motion: reduce)") { return }
  var last_frame = await Window.next_frame()
  loop {
    now = await Window.next_frame()

    // However long a frame takes, the player doesn't miss a beat.
    advance(min((now - last_frame) / beat_ms, 1.0))
    last_frame = now
  }
}

fn advance(beats: F64) {
  @time += beats
  if @time < F64(@game.shift.beat) { return }
  match (@phase, @game.is_over()) {
    (:demo, false) => attendant.take_turn(edit @game, edit @button)
    (:demo, true) => (@game, @time) = (demo_game(), F64(demo_start))
    (_, false) => play_beat()
    (_, true) => close()
  }
}

fn demo_game() -> Game {
  var sunday = Game(:sunday), hers = Button()
  for _ in 0..demo_start { attendant.take_turn(edit sunday, edit hers) }
  sunday
}

fn play_beat() {
  @game.step(edit @button)

  // The last beat's water is still moving, but the clock says 0:00 and the player may leave.
  if @game.is_over() { records.write(@game, not @has_seen_chalk) }
  speaker.sound(tune.notes(@game))
}

fn close() {
  @time = F64(@game.shift.beat)
  @button = Button()
  @phase = :closing
  speaker.sound(tune.closing_bell)
}

pub fn lock_up() { @phase = :closed }
