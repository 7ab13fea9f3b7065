// The Long Bathhouse Pipe. This is the frame of the page.
import widgets/tooltips
import ./calendar { Calendar }
import ./commands
import ./controls { Controls }
import ./layout
import ./overlays { Overlays }
import ./play
import ./scene { Scene }
import ./speaker { Audio, BrowserAudio }

with Audio = BrowserAudio {}

var plan = fitting_layout()

// The style sheets ask the same question.
fn fitting_layout() -> layout.Layout {
  if Window.matches_media("(orientation: portrait)") { layout.tall } else { layout.wide }
}

task follow_window {
  loop {
    await Window.wait_for(["resize"])
    @plan = fitting_layout()
  }
}

view Page() {
  <main on.keydown={commands.key_down(event)} on.keyup={commands.key_up(event)}>
    <header>
      <h1>"The Long Bathhouse Pipe"</h1>
      <Calendar/>
    </header>
    <div class="stage" class.makes-room={play.phase == :ready}><Scene plan={@plan}/></div>
    <Controls/>
    <Overlays/>
    <tooltips.Tooltips/>
  </main>
}
