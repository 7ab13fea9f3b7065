// The Long Bathhouse Pipe. This is the frame of the page.
import widgets/tooltips
import ./book_view { GuestBook }
import ./calendar { Calendar }
import ./commands
import ./controls { Controls }
import ./help { Help }
import ./layout
import ./loose_page { LoosePage }
import ./overlays
import ./play
import ./replay_view { ReplayControls }
import ./scene { Scene }
import ./speaker { Audio, BrowserAudio }
import ./stage

with Audio = BrowserAudio {}

var plan = fitting_layout()

// The style sheets ask the same question.
fn fitting_layout() -> layout.Layout {
  if Window.matches_media("(orientation: portrait)") { layout.tall } else { layout.wide }
}

task follow_window {
  loop {
    await Window.wait_for(["resize"])
    @plan = fitting_layout()
  }
}

view Page() {
  <main
    class.is-watching={play.is_watching}
    on.keydown={commands.key_down(event)}
    on.keyup={commands.key_up(event)}
  >
    <header>
      <Title/>
      <Calendar/>
    </header>
    <div class="stage" class.makes-room={play.phase == :ready}><Scene plan={@plan}/></div>
    if play.mode is :watching(watched) { <ReplayControls replay={watched.replay}/> }
    <Controls/>
    <Dialogs/>
    <tooltips.Tooltips/>
  </main>
}

// The mark stands in for the game's name, so it takes no room from the picture.
view Title() {
  <h1>
    if play.mode is :demo(_) | :ordinary(_) {
      "The Long Bathhouse Pipe"
    } else {
      <span class="mode">
        if play.is_watching { "Replay" } else { "Practice" }
      </span>
      " {stage.game.day.title}"
    }
  </h1>
}

view Dialogs() {
  match overlays.shown {
    none => {}
    some(:guest_book) => <GuestBook/>
    some(:loose_page) => if play.mode is :practising(practice) {
      <LoosePage original={practice.original} from={practice.from}/>
    }
    some(:help) => <Help on.close={overlays.close()}/>
  }
}
