// Which dialog is open. The day stands still while one is open.
import ./play

pub type Overlay = guest_book | loose_page | help

pub var shown: Overlay? = none
var clicks = 0

// What the guests sign at closing time.
live signed = if play.is_practising { Overlay.loose_page } else { Overlay.guest_book }

pub fn show(overlay: Overlay) {
  play.step_away()
  @shown = overlay

  // The book opens once for each day, whether or not it's the player who opens it.
  if overlay == @signed and play.phase == :closing { play.lock_up() }
}

pub fn close() { @shown = none }

// A player who's still clicking the big button would shut the book unread, so it waits for them.
pub fn notice_click() { @clicks += 1 }

// The guests take a moment to dry off, in which a player who's still pressing can notice and stop.
task sign_the_book {
  run while play.phase == :closing
  restart on @clicks

  await sleep(1200ms)
  await until @shown is none
  show(@signed)
}
