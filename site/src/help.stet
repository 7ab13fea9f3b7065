// How to play.
import widgets/dialog
import widgets/shortcuts
import ./commands
import ./guests { Guest }
import ./opinion { duck_marks }
import ./portraits { Cameo }
import ./routine { beats_per_second }
import ./shift { pull_beats }
import ./water { coldest, degree, hottest }

const every_key = commands.commands + commands.replay_commands

pub view Help(on.close) {
  <dialog.Dialog class="help" aria-label="How to play" on.close={on.close()}>
    <h2 tabindex="-1" autofocus>"How to play"</h2>
    <ol>
      <li>
        <b>"Hold the button, or Space, for hot water."</b>
        " Let go for cold. Hot is {hottest / degree}° and cold is {coldest / degree}°, so every guest needs a mix."
      </li>
      <li>
        <b>"Pour early."</b>
        " A tap draws whatever is beside it, and water takes seconds to get there. It moves faster for each tap that's open. Each guest's card shows when theirs will be."
      </li>
      <li>
        <b>"Read the chalk."</b>
        " The faces over the pipe show who will get each measure, and the yellow frame is what you're pouring now. The slate shows where each tub is heading. Keep its needles in the green."
      </li>
      <li>
        <b>"Pull the fern's chain, once a day."</b>
        " While the clock runs, press F or the small chain button to hurry a wrong stretch past a tap. For {pull_beats / beats_per_second} seconds the fern drains the far end, even with taps open, and the chalk is redrawn to match. The extra water is hot or cold by the big button. It costs no ducks and no seal."
      </li>
      <li>
        <b>"Please everyone."</b>
        " You earn a duck if every guest is happy {duck_marks[0]}% of the time, two for {duck_marks[1]}% and three for {duck_marks[2]}%. Three with no chalk earn a gold seal."
      </li>
      <li>
        <b>"Watch a day again."</b>
        " Choose “Watch this day” in the guest book. Drag the slider or use the arrow keys, and P or Space plays the replay. The strip is red where hot water entered or a guest was too hot, and blue where one was too cold. Choose a guest's latest measure to see it poured."
      </li>
      <li>
        <b>"Practise from any moment."</b>
        " In a replay, choose “Take over from here”. After a count of three, the day goes on under your button, and R starts the count again. Practice isn't kept, and earns no ducks or seal."
      </li>
    </ol>
    <ul aria-label="The regulars">
      for guest in Guest.all.sorted_by(it => it.favorite) {
        <li><Cameo guest={guest}/><b>{guest.nickname}</b>" {guest.lowest()}–{guest.highest()}°"</li>
      }
    </ul>
    <div class="wide-only">
      <shortcuts.Sheet commands={every_key}/>
    </div>
    <footer><button class="primary" on.click={on.close()}>"Got it"</button></footer>
  </dialog.Dialog>
}
