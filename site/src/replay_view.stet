// The controls of a replay.
import icons { Icon }
import ./play
import ./replay { Replay }

pub view ReplayControls(replay: Replay) {
  <section class="replay" aria-label="Replay controls">
    <Timeline replay={replay}/>
  </section>
}

view Timeline(replay: Replay) {
  live beat: Int = play.game.shift.beat

  <div class="timeline">
    <Step label="Back a beat" keys="←" on.click={play.move_by(-1)}>
      <Icon name={icons.chevron_left}/>
    </Step>
    <input
      id="beat"
      type="range"
      aria-label="Beat"
      min="0"
      max={replay.last_beat()}
      value={@beat}
      on.input={play.move_to(value)}
    />
    <Step label="Forward a beat" keys="→" on.click={play.move_by(1)}>
      <Icon name={icons.chevron_right}/>
    </Step>
  </div>
}

view Step(label: Str, keys: Str, children: view(), ...button) {
  <button class="step" aria-label={label} data-tip={label} data-tip-keys={keys} ...>
    children()
  </button>
}
