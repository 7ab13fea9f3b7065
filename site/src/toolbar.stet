// The small buttons beside the clock.
import icons { Icon }
import ./overlays
import ./play
import ./settings
import ./speaker

pub view Toolbar() {
  <div class="tools">
    <Tool
      label={
        if not play.is_paused { "Pause" } else if play.is_watching { "Play" } else { "Carry on" }
      }
      keys="P"
      disabled={not play.can_toggle_pause}
      on.click={play.toggle_pause()}
    >
      <Icon name={if play.is_paused { icons.play } else { icons.pause }}/>
    </Tool>
    <Tool label="Start again" keys="R" disabled={not play.has_begun} on.click={play.restart()}>
      <Icon name={icons.rotate_ccw}/>
    </Tool>
    <Tool
      label="Chalk marks"
      keys="C"
      aria-pressed={settings.shows_chalk}
      on.click={settings.toggle_chalk()}
    >
      <Icon name={if settings.shows_chalk { icons.pencil } else { icons.pencil_off }}/>
    </Tool>
    <Tool label="Sound" keys="M" aria-pressed={settings.has_sound} on.click={speaker.toggle()}>
      <Icon name={if settings.has_sound { icons.volume_2 } else { icons.volume_x }}/>
    </Tool>
    <Tool label="Guest book" keys="G" on.click={overlays.show(:guest_book)}>
      <Icon name={icons.book_open}/>
    </Tool>
    <Tool label="How to play" keys="?" on.click={overlays.show(:help)}>
      <Icon name={icons.circle_question_mark}/>
    </Tool>
    <ChainButton/>
  </div>
}

view ChainButton() {
  <Tool
    class="pull"
    label="Pull the chain"
    keys="F"
    disabled={not play.can_pull}
    on.click={play.pull()}
    // A tap makes no click while another finger is holding the big button.
    on.pointerdown.prevent={if event.button == 0 { play.pull() }}
  >
    <Icon name={icons.link}/>
  </Tool>
}

pub view Tool(label: Str, keys: Str, children: view(), ...button) {
  <button aria-label={label} data-tip={label} data-tip-keys={keys} ...>children()</button>
}
