// Playing a day over again from its page. The routines never change, so all that a page has to keep
// is the kind of water that was fed in each beat.
import ./game { Game }
import ./guest_book { Sheet }
import ./routine { Beat }
import ./water { Heat }

pub type Replay { pub readonly whole: Game }

// The page for a finished day, with a letter for each beat's water.
pub fn page_for(finished: Game, is_by_eye: Bool) -> Sheet {
  var pours = ""
  for feed in finished.feeds {
    pours.push(if feed == :hot { 'h' } else { 'c' })
  }

  Sheet { ..Sheet.of(finished.day, finished.shift, is_by_eye), pours }
}

// It's none unless the page's pours, played again, write that very page.
pub fn Replay.of(sheet: Sheet) -> Replay? {
  pours = try sheet.pours
  if pours.size != sheet.day.beats() { return none }
  feeds = pours.bytes.map(letter => if letter == 'h' { Heat.hot } else { Heat.cold })
  whole = Game.rerun(sheet.day, feeds)
  if page_for(whole, sheet.is_by_eye) == sheet { Replay { whole } } else { none }
}

pub fn Replay.last_beat(self) -> Beat { @whole.shift.beat }

// The day as it was when this many beats had been played.
pub fn Replay.at(self, beat: Beat) -> Game {
  require beat <= @last_beat()

  Game.rerun(@whole.day, @whole.feeds[..beat])
}
