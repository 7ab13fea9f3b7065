// Playing a day over again from its sheet. The routines never change, so all that a sheet has to
// keep is the kind of water that was fed in each beat, and when the chain was pulled.
import ./game { Game }
import ./guest_book { Sheet }
import ./routine { Beat }
import ./water { Heat }

pub type Replay { pub readonly whole: Game }
  claim @whole.is_over()

// The sheet for a finished day, with a letter for each beat's water. A pull's first beat has a
// capital.
pub fn sheet_for(finished: Game, is_by_eye: Bool) -> Sheet {
  claim is_sheet_of(result, finished) and result.is_by_eye == is_by_eye

  var pours = ""
  for beat, feed in finished.feeds {
    pours.push(letter_for(feed, finished.shift.pulled_at == beat))
  }

  Sheet { ..Sheet.of(finished.day, finished.shift, is_by_eye), pours }
}

table letter_for(feed: Heat, begins_pull: Bool) -> u8 {
  :hot  | false => 'h'
  :cold | false => 'c'
  :hot  | true  => 'H'
  :cold | true  => 'C'
}

fn feeds_in(letters: [u8]) -> List<Heat> {
  letters.map(letter => if letter is 'h' | 'H' { Heat.hot } else { Heat.cold })
}

fn pull_in(letters: [u8]) -> Beat? { letters.find_where(letter => letter is 'H' | 'C') }

// Whether the sheet has just this day's figures and its pours.
spec fn is_sheet_of(sheet: Sheet, played: Game) -> Bool {
  sheet.day == played.day
    and Sheet.of(played.day, played.shift, sheet.is_by_eye) returns _
    and Sheet.of(played.day, played.shift, sheet.is_by_eye) == Sheet { ..sheet, pours: none }
    and sheet.pours is some(letters)
    and letters.size == played.feeds.size
    and every beat, feed in played.feeds {
      letters[beat] == letter_for(feed, played.shift.pulled_at == beat)
    }
}

// It's none unless the sheet's pours, played again, write that very sheet.
pub fn Replay.of(sheet: Sheet) -> Replay? {
  claim if result is some(found) { is_sheet_of(sheet, found.whole) }

  pours = try sheet.pours
  if pours.size != sheet.day.beats() { return none }
  whole = Game.rerun(sheet.day, feeds_in(pours), pulled_at: pull_in(pours))

  if sheet_for(whole, sheet.is_by_eye) == sheet { Replay { whole } } else { none }
}

// No sheet that the game wrote is refused, or taken for another day's.
pub proof fn is_never_refused(sheet: Sheet, played: Game) {
  require played.is_over() and is_sheet_of(sheet, played)
  claim Replay.of(sheet) is some(found)
    and found.whole.day == played.day
    and found.whole.feeds == played.feeds
    and found.whole.shift.pulled_at == played.shift.pulled_at

  letters = (sheet.pours else "").bytes
  prove feeds_in(letters) == played.feeds
  prove if played.shift.pulled_at is some(start) {
    start < letters.size and letters[start] is 'H' | 'C'
  }

  prove pull_in(letters) == played.shift.pulled_at
  again = Game.rerun(played.day, played.feeds, pulled_at: played.shift.pulled_at)
  game.go_alike(again, played, played.shift.beat)
  prove identical(again.shift, played.shift)
}

pub fn Replay.last_beat(self) -> Beat { @whole.shift.beat }

// The day as it was when this many beats had been played. A pull at this very beat is still to
// come, so whoever takes over here has the chain.
pub fn Replay.at(self, beat: Beat) -> Game {
  require beat <= @last_beat()
  claim result.day == @whole.day and result.feeds == @whole.feeds[..beat] and result.is_rerun
  claim result.shift.pulled_at == game.pull_before(@whole.shift.pulled_at, beat)

  Game.rerun(@whole.day, @whole.feeds[..beat], pulled_at: @whole.shift.pulled_at)
}

// Every finished day can be watched from its sheet, and at any earlier moment of that day, the
// replay has just the pipe and the tubs that the player saw.
pub proof fn shows_what_was_played(moment: Game, finished: Game, is_by_eye: Bool) {
  require finished.is_over() and moment.day == finished.day
  require moment.feeds == finished.feeds[..moment.shift.beat]
  require moment.shift.pulled_at == game.pull_before(finished.shift.pulled_at, moment.shift.beat)
  claim Replay.of(sheet_for(finished, is_by_eye)) is some(found)
    and identical(found.at(moment.shift.beat).shift, moment.shift)

  is_never_refused(sheet_for(finished, is_by_eye), finished)
  again = Game.rerun(moment.day, moment.feeds, pulled_at: finished.shift.pulled_at)
  game.go_alike(again, moment, moment.shift.beat)
}
