// Which kind of play is on. Each kind has a file of its own, and this hands it the player's orders
// and the passing time.
import ./attempt { Attempt, Phase }
import ./button { Holder }
import ./demo { Demo }
import ./ordinary_day { OrdinaryDay }
import ./practice { Practice }
import ./replay { Replay }
import ./routine { Beat, beats_per_second }
import ./settings
import ./speaker
import ./stage
import ./watching { Watching }
import ./week { Day }

pub type Mode = demo(Demo) | ordinary(OrdinaryDay) | watching(Watching) | practising(Practice)

// It's none unless the big button is the player's.
fn Mode.attempt(self) -> edit Attempt? {
  match edit self {
    :ordinary(day) => day.attempt
    :practising(practice) => practice.attempt
    :demo(_) | :watching(_) => none
  }
}

const beat_ms = 1000.0 / F64(beats_per_second)

pub var mode = Mode.demo(Demo())

pub live is_demo = @mode is :demo(_)
pub live is_watching = @mode is :watching(_)
pub live is_practising = @mode is :practising(_)

// The demo and a replay have none.
pub live phase: Phase? = @mode.attempt()?.phase

// Whether there's anything to start again.
pub live has_begun = not @is_demo and @phase != :ready

pub live count = if @mode is :practising(practice) { practice.count() } else { 0 }

pub live is_pouring_hot = match @mode {
  :demo(shown) => shown.is_pouring_hot()
  :ordinary(day) => day.attempt.is_pouring_hot()
  :watching(_) => watching.is_pouring_hot()
  :practising(practice) => practice.attempt.is_pouring_hot()
}

live is_running = match @mode {
  :demo(_) => true
  :watching(watched) => watched.is_playing
  :ordinary(_) | :practising(_) => @phase == :playing
}

pub live is_paused = @phase == :paused or (@is_watching and not @is_running)

pub live can_toggle_pause = match @mode {
  :demo(_) => false
  :ordinary(day) => day.attempt.is_under_way()
  :watching(watched) => watched.can_toggle_pause()
  :practising(practice) => practice.attempt.is_under_way()
}

// The clock has to be running, and the big button the player's.
pub live can_pull = @phase == :playing and @count == 0 and stage.game.has_pull_left()

pub fn choose_day(day: Day) { @mode = :ordinary(OrdinaryDay.set_up(day)) }

pub fn watch(replay: Replay, beat: Beat = 0) { @mode = :watching(Watching.set_up(replay, beat)) }

pub fn take_over() {
  if @mode is :watching(watched) and not stage.game.is_over() {
    @mode = :practising(Practice.set_up(watched.replay, stage.game.shift.beat))
  }
}

pub fn restart() {
  match edit @mode {
    :demo(_) => {}
    :ordinary(day) => day = OrdinaryDay.set_up(stage.game.day)
    :watching(watched) => watched.move_to(0)
    :practising(practice) => practice.start_over()
  }
}

pub fn move_to(beat: Int) {
  if edit @mode is :watching(watched) { watched.move_to(beat) }
}

pub fn move_by(beats: Int) { move_to(stage.game.shift.beat + beats) }

pub fn press(holder: Holder) {
  if edit @mode.attempt() is some(attempt) { attempt.press(holder) }
}

pub fn release(holder: Holder) {
  if edit @mode.attempt() is some(attempt) { attempt.release(holder) }

  // On a touch screen, it's lifting a finger that allows sound.
  if holder is :pointer(_) { speaker.wake() }
}

pub fn pull() {
  if @can_pull { stage.pull() }
}

pub fn toggle_pause() {
  match edit @mode {
    :demo(_) => {}
    :ordinary(day) => day.attempt.toggle_pause()
    :watching(watched) => watched.toggle_pause()
    :practising(practice) => practice.attempt.toggle_pause()
  }
}

// The player has opened a dialog, or left the window.
pub fn step_away() {
  match edit @mode {
    :demo(shown) => shown.step_away()
    :ordinary(day) => day.attempt.step_away()
    :watching(watched) => watched.pause()
    :practising(practice) => practice.attempt.step_away()
  }
}

pub fn lock_up() {
  if edit @mode.attempt() is some(attempt) { attempt.lock_up() }
}

// Nobody should come back to a scalded penguin.
task pause_when_away {
  // A phone can hide the page without taking its focus, which no page test can do.
  claim before Window.wait_for(events) { events.has("visibilitychange") }

  loop {
    await Window.wait_for(["blur", "visibilitychange"])
    step_away()
  }
}

// Chalk that shows after the first press costs an ordinary day its mark of "by eye".
task notice_chalk {
  run while settings.shows_chalk and @phase is some(:playing | :paused)

  if edit @mode is :ordinary(day) { day.see_chalk() }
}

task keep_time {
  run while @is_running
  restart on @is_demo

  if @is_demo and Window.matches_media("(prefers-reduced-motion: reduce)") { return }
  var last_frame = await Window.next_frame()
  loop {
    now = await Window.next_frame()

    // However long a frame takes, the player doesn't miss a beat.
    advance(min((now - last_frame) / beat_ms, 1.0))
    last_frame = now
  }
}

fn advance(beats: F64) {
  if @count > 0 and edit @mode is :practising(practice) { return practice.count_down(beats) }
  stage.pass_time(beats)
  if not stage.is_beat_due() { return }

  // A beat may write in the guest book, and that isn't allowed during an edit of a var.
  var next = @mode
  match edit next {
    :demo(shown) => shown.next_beat()
    :ordinary(day) => day.next_beat()
    :watching(watched) => watched.next_beat()
    :practising(practice) => practice.next_beat()
  }

  @mode = next
}
