// Playing a day over again from its page. The routines never change, so all that a page has to keep
// is the kind of water that was fed in each beat.
import ./game { Game }
import ./guest_book { Sheet }
import ./routine { Beat }
import ./water { Heat }

pub type Replay { pub readonly whole: Game }
  claim @whole.is_over()

// The page for a finished day, with a letter for each beat's water.
pub fn page_for(finished: Game, is_by_eye: Bool) -> Sheet {
  claim is_page_of(result, finished) and result.is_by_eye == is_by_eye

  var pours = ""
  for feed in finished.feeds { pours.push(letter_for(feed)) }
  Sheet { ..Sheet.of(finished.day, finished.shift, is_by_eye), pours }
}

fn letter_for(feed: Heat) -> u8 {
  if feed == :hot { 'h' } else { 'c' }
}

// Whether the page has just this day's figures and its pours.
spec fn is_page_of(sheet: Sheet, played: Game) -> Bool {
  sheet.day == played.day
    and Sheet.of(played.day, played.shift, sheet.is_by_eye) returns _
    and Sheet.of(played.day, played.shift, sheet.is_by_eye) == Sheet { ..sheet, pours: none }
    and sheet.pours is some(letters)
    and letters.bytes == played.feeds.map(letter_for)
}

// It's none unless the page's pours, played again, write that very page.
pub fn Replay.of(sheet: Sheet) -> Replay? {
  claim if result is some(found) { is_page_of(sheet, found.whole) }

  pours = try sheet.pours
  if pours.size != sheet.day.beats() { return none }
  feeds = pours.bytes.map(letter => if letter == 'h' { Heat.hot } else { Heat.cold })
  whole = Game.rerun(sheet.day, feeds)

  if page_for(whole, sheet.is_by_eye) == sheet { Replay { whole } } else { none }
}

// No page that the game wrote is refused, or taken for another day's.
pub proof fn is_never_refused(sheet: Sheet, played: Game) {
  require played.is_over() and is_page_of(sheet, played)
  claim Replay.of(sheet) is some(found)
    and found.whole.day == played.day
    and found.whole.feeds == played.feeds

  game.go_alike(Game.rerun(played.day, played.feeds), played, played.shift.beat)
}

pub fn Replay.last_beat(self) -> Beat { @whole.shift.beat }

// The day as it was when this many beats had been played.
pub fn Replay.at(self, beat: Beat) -> Game {
  require beat <= @last_beat()
  claim result.day == @whole.day and result.feeds == @whole.feeds[..beat] and result.is_rerun

  Game.rerun(@whole.day, @whole.feeds[..beat])
}

// Every finished day can be watched from its page, and at any earlier moment of that day, the
// replay has just the pipe and the tubs that the player saw.
pub proof fn shows_what_was_played(moment: Game, finished: Game, is_by_eye: Bool) {
  require finished.is_over() and moment.day == finished.day
  require moment.feeds == finished.feeds[..moment.shift.beat]
  claim Replay.of(page_for(finished, is_by_eye)) is some(found)
    and identical(found.at(moment.shift.beat).shift, moment.shift)

  is_never_refused(page_for(finished, is_by_eye), finished)
  game.go_alike(Game.rerun(moment.day, moment.feeds), moment, moment.shift.beat)
}
