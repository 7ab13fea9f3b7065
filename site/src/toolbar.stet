// The small buttons beside the clock.
import icons { Icon }
import ./settings

pub view Toolbar() {
  <div class="tools">
    <button
      aria-label="Chalk marks"
      data-tip="Chalk marks"
      aria-pressed={settings.shows_chalk}
      on.click={settings.toggle_chalk()}
    >
      <Icon name={if settings.shows_chalk { icons.pencil } else { icons.pencil_off }}/>
    </button>
  </div>
}
