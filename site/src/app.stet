// The Long Bathhouse Pipe. This is the frame of the page.
import widgets/tooltips
import ./calendar { Calendar }
import ./commands
import ./controls { Controls }
import ./layout
import ./overlays { Overlays }
import ./scene { Scene }

view Page() {
  <main on.keydown={commands.key_down(event)} on.keyup={commands.key_up(event)}>
    <header>
      <h1>"The Long Bathhouse Pipe"</h1>
      <Calendar/>
    </header>
    <div class="stage"><Scene plan={layout.wide}/></div>
    <Controls/>
    <Overlays/>
    <tooltips.Tooltips/>
  </main>
}
