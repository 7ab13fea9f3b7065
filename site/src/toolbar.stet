// The small buttons beside the clock.
import icons { Icon }
import ./overlays
import ./play
import ./settings
import ./small_button { SmallButton }
import ./speaker

pub view Toolbar() {
  <div class="tools">
    <SmallButton
      label={
        if not play.is_paused { "Pause" } else if play.is_watching { "Play" } else { "Carry on" }
      }
      keys="P"
      disabled={not play.can_toggle_pause}
      on.click={play.toggle_pause()}
    >
      <Icon name={if play.is_paused { icons.play } else { icons.pause }}/>
    </SmallButton>
    <SmallButton
      label="Start again"
      keys="R"
      disabled={not play.has_begun}
      on.click={play.restart()}
    >
      <Icon name={icons.rotate_ccw}/>
    </SmallButton>
    <SmallButton
      label="Chalk marks"
      keys="C"
      aria-pressed={settings.shows_chalk}
      on.click={settings.toggle_chalk()}
    >
      <Icon name={if settings.shows_chalk { icons.pencil } else { icons.pencil_off }}/>
    </SmallButton>
    <SmallButton
      label="Sound"
      keys="M"
      aria-pressed={settings.has_sound}
      on.click={speaker.toggle()}
    >
      <Icon name={if settings.has_sound { icons.volume_2 } else { icons.volume_x }}/>
    </SmallButton>
    <SmallButton label="Guest book" keys="G" on.click={overlays.show(:guest_book)}>
      <Icon name={icons.book_open}/>
    </SmallButton>
    <SmallButton label="How to play" keys="?" on.click={overlays.show(:help)}>
      <Icon name={icons.circle_question_mark}/>
    </SmallButton>
    <ChainButton/>
  </div>
}

view ChainButton() {
  <SmallButton
    class="pull"
    label="Pull the chain"
    keys="F"
    disabled={not play.can_pull}
    on.click={play.pull()}
    // A tap makes no click while another finger is holding the big button.
    on.pointerdown.prevent={if event.button == 0 { play.pull() }}
  >
    <Icon name={icons.link}/>
  </SmallButton>
}
