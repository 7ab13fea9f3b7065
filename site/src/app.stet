// The Long Bathhouse Pipe: the frame of the page, and its keys.
import widgets/tooltips
import ./controls { Controls }
import ./layout
import ./play
import ./scene { Scene }

// Space pours wherever the focus is, so that a click on another control doesn't take it away.
fn key_down(event: KeyEvent) {
  if event.key != " " { return }
  event.prevent_default()
  if not event.repeat { play.press(:keyboard(event.key)) }
}

fn key_up(event: KeyEvent) {
  if event.key == " " { event.prevent_default() }
  play.release(:keyboard(event.key))
}

view Page() {
  <main on.keydown={key_down(event)} on.keyup={key_up(event)}>
    <h1>"The Long Bathhouse Pipe"</h1>
    <div class="stage"><Scene plan={layout.wide}/></div>
    <Controls/>
    <tooltips.Tooltips/>
  </main>
}
