// The dialogs. The day stands still while one is open.
import ./book_view { GuestBook }
import ./help { Help }
import ./play

pub type Overlay = guest_book | help

var shown: Overlay? = none

pub fn show(overlay: Overlay) {
  play.step_away()
  @shown = overlay
}

// The guests take a moment to dry off, in which a player who's still pressing can notice and stop.
task sign_the_book {
  run while play.phase == :closing

  await sleep(1200ms)
  @shown = :guest_book
  play.lock_up()
}

pub view Overlays() {
  if @shown == :guest_book { <GuestBook on.close={@shown = none}/> }
  if @shown == :help { <Help on.close={@shown = none}/> }
}
