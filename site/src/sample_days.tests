// Days that are played without a browser, for tests to watch, to practise or to check.
import ./button { Button }
import ./game { Game }
import ./guest_book { Entry, Ledger, Sheet }
import ./opinion { Opinion }
import ./plain_day { PlainDay, Touch, Tugs }
import ./week { Day }
import ./replay

// The sheet of a day on which the button is held for this many beats, and never after.
pub fn sheet_after_holding(day: Day, beats: Int, pulled_at: Int? = none) -> Sheet {
  var game = Game(day), button = Button()
  button.press(:pointer(1))
  while not game.is_over() {
    if game.shift.beat == beats { button.release(:pointer(1)) }
    if pulled_at == game.shift.beat { game.pull() }
    game.step(edit button)
  }

  replay.sheet_for(game, false)
}

pub fn sample_sheet() -> Sheet { sheet_after_holding(:tuesday, 80) }

pub fn cold_monday_sheet() -> Sheet { sheet_after_holding(:monday, 1) }

// A game in which the button is never touched, after this many beats.
pub fn untouched_game(day: Day, beats: Int) -> Game {
  var game = Game(day), button = Button()
  for _ in 0..beats { game.step(edit button) }
  game
}

pub type Beats = Int where 1 <= it <= 12

// The player does each thing for some beats, and then starts over from the first.
pub type Habits = List<(Touch, Beats)>

// Plays a whole day, both in the game and by the plain rules, and shows the two after each beat.
pub fn play_habits(
  day: Day,
  habits: Habits,
  tugs: Tugs,
  after_beat: fn(Game, PlainDay),
) -> (Game, PlainDay) {
  touches = habits.flat_map(((touch, beats)) => List.filled(beats, touch)) + [Touch.let_go]
  var game = Game(day), button = Button(), plain = PlainDay(day)
  for beat in 0..day.seconds * 4 {
    touch = touches[beat % touches.size]
    if touch == :tap or (touch == :hold and not plain.is_held) { button.press(:pointer(1)) }
    if touch != :hold { button.release(:pointer(1)) }
    if tugs.has(beat) {
      game.pull()
      plain.pull()
    }

    game.step(edit button)
    plain.play(touch)
    after_beat(game, plain)
  }

  (game, plain)
}

pub const middling_sheet = Sheet {
  day: :wednesday,
  is_by_eye: false,
  entries: [
    Entry {
      opinion: Opinion { guest: :frog, pleasant: 7, too_cold: 2, too_hot: 2 },
      readings: [27, 21, 33],
    },
  ],
  ledger: Ledger { hot: 1, cold: 2, to_tubs: 2, to_fern: 1 },
}
