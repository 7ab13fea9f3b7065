// The day that's being played, its clock and its button.
import ./attendant
import ./button { Button, Holder }
import ./game { Game }
import ./records
import ./replay { Replay }
import ./routine { Beat, beats_per_second }
import ./settings
import ./speaker
import ./tune
import ./week { Day }

// In the demo, the attendant is playing.
pub type Phase = demo | ready | playing | paused | closing | closed

// A replay is only ever playing or paused. Practice goes on from the beat where it took over.
pub type Mode = ordinary | watching(Replay) | practising(Replay, from: Beat)

const beat_ms = 1000.0 / F64(beats_per_second)

// The demo skips the start of the day, when little is happening.
const demo_start = 17 * beats_per_second

// Practice begins with a count of this many beats.
const count_in = F64(3 * beats_per_second)

pub var phase = Phase.demo
pub var mode = Mode.ordinary
pub var game = demo_game()
var button = Button()
var has_seen_chalk = false

// The time that the picture shows, in beats. Each beat is played as this reaches its start.
pub var time = F64(demo_start)

// What's left of the count. It runs on the day's clock, so whatever pauses a day pauses it.
var count_left = 0.0

pub live is_watching = @mode is :watching(_)
pub live is_practising = @mode is :practising(_, _)

// This is 3, 2 or 1 during the count, and otherwise 0.
pub live count =
  (@count_left / F64(beats_per_second)).ceil().to_int() else panic("it's from 0 to 3")

// Nobody holds the button in a replay, so the valve shows the last water to enter.
pub live is_pouring_hot = if @is_watching {
  @game.shift.pipe.measures[0].heat == :hot
} else {
  @button.is_down() and @phase is not :paused | :closing
}

pub live glide = @game.glide(@time)

pub fn choose_day(day: Day) {
  @mode = :ordinary
  @game = Game(day)
  @time = 0.0
  @count_left = 0.0
  @button = Button()
  @has_seen_chalk = false
  @phase = :ready
  Window.focus("pour")
}

pub fn watch(replay: Replay, beat: Int = 0) {
  @mode = :watching(replay)
  @count_left = 0.0
  @button = Button()
  move_to(beat)
  Window.focus("beat")
}

pub fn move_to(beat: Int) {
  :watching(replay) = @mode else return
  if not (0 <= beat <= replay.last_beat()) { return pause() }
  @game = replay.at(beat)
  hold_still()
}

pub fn move_by(beats: Int) { move_to(@game.shift.beat + beats) }

// A paused replay looks the same however it came to its beat. It shows that beat's last instant, in
// which the taps that drew are still running.
fn hold_still() {
  is_running = @game.shift.beat > 0 and not @game.is_over()
  @time = F64(@game.shift.beat) - (if is_running { 1.0 / 64.0 } else { 0.0 })
  @phase = :paused
}

pub fn take_over() {
  if @mode is :watching(replay) and not @game.is_over() { practise(replay, @game.shift.beat) }
}

// This leaves the button as it is, since the player may hold it all through a new count.
fn practise(replay: Replay, from: Beat) {
  @mode = :practising(replay, from)
  @game = replay.at(from)
  hold_still()
  @count_left = count_in
  @phase = :playing
  speaker.wake()
  Window.focus("pour")
}

pub fn restart() {
  match @mode {
    :ordinary => if @phase != :demo { choose_day(@game.day) }
    :watching(_) => move_to(0)
    :practising(replay, from) => practise(replay, from)
  }
}

// A press also starts the day, or carries on with it.
pub fn press(holder: Holder) {
  if @is_watching or @phase is not :ready | :playing | :paused { return }
  @phase = :playing
  @button.press(holder)
  speaker.wake()
}

pub fn release(holder: Holder) {
  @button.release(holder)

  // On a touch screen, it's lifting a finger that allows sound.
  if holder is :pointer(_) { speaker.wake() }
}

// The clock has to be running, and the big button the player's.
pub live can_pull =
  @phase == :playing and @count == 0 and not @is_watching and @game.has_pull_left()

pub fn pull() {
  if @can_pull { @game.pull() }
}

fn pause() {
  if @is_watching { hold_still() } else if @phase == :playing { @phase = :paused }
}

// A key or a finger that's lifted in another window, or behind a dialog, may never be reported. So
// this lets go of the button as it pauses.
pub fn step_away() {
  @button.release_all()

  // At 0:00 there's nothing left to come back to.
  if @phase is :playing | :paused and @game.is_over() { close() } else { pause() }
}

pub live can_toggle_pause =
  @phase == :playing or (@phase == :paused and not (@is_watching and @game.is_over()))

pub fn toggle_pause() {
  if not @can_toggle_pause { return }
  if @phase == :playing { return pause() }
  @phase = :playing

  // On a later visit, no press of the button may have allowed sound yet.
  if @is_watching { speaker.wake() }
}

// Nobody should come back to a scalded penguin.
task pause_when_away {
  // A phone can hide the page without taking its focus, which no page test can do.
  claim before Window.wait_for(events) { events.has("visibilitychange") }

  loop {
    await Window.wait_for(["blur", "visibilitychange"])
    step_away()
  }
}

task notice_chalk {
  run while settings.shows_chalk and @phase is :playing | :paused

  @has_seen_chalk = true
}

task keep_time {
  run while @phase is :playing | :demo
  restart on @phase

  if @phase == :demo and Window.matches_media("(prefers-reduced-motion: reduce)") { return }
  var last_frame = await Window.next_frame()
  loop {
    now = await Window.next_frame()

    // However long a frame takes, the player doesn't miss a beat.
    advance(min((now - last_frame) / beat_ms, 1.0))
    last_frame = now
  }
}

fn advance(beats: F64) {
  if @count_left > 0.0 { return count_down(beats) }
  @time += beats
  if @time < F64(@game.shift.beat) { return }
  match (@phase, @game.is_over()) {
    (:demo, false) => attendant.take_turn(edit @game, edit @button)
    (:demo, true) => (@game, @time) = (demo_game(), F64(demo_start))
    (_, false) => play_beat()
    (_, true) => close()
  }
}

fn count_down(beats: F64) {
  @count_left = max(@count_left - beats, 0.0)

  // A press that ends before the count does pours nothing.
  if not @button.is_down() { @button = Button() }
}

fn demo_game() -> Game {
  var sunday = Game(:sunday), hers = Button()
  for _ in 0..demo_start { attendant.take_turn(edit sunday, edit hers) }
  sunday
}

fn play_beat() {
  if @mode is :watching(replay) {
    @game = replay.at(@game.shift.beat + 1)
  } else {
    @game.step(edit @button)
  }

  // The last beat's water is still moving, but the clock says 0:00 and the player may leave.
  if @game.is_over() and not @game.is_rerun { records.write(@game, not @has_seen_chalk) }
  speaker.sound(tune.notes(@game))
}

// This leaves the button as it is, since the player may hold it into a new attempt at practice.
fn close() {
  // A replay just stops.
  if @is_watching { return hold_still() }
  @time = F64(@game.shift.beat)
  @phase = :closing
  speaker.sound(tune.closing_bell)
}

pub fn lock_up() { @phase = :closed }
