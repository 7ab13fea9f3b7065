// What's under the picture: the day's note, the button and the clock.
import ./attempt { Phase }
import ./commands
import ./overlays
import ./play
import ./records
import ./routine { clock_time }
import ./stage
import ./toolbar { Toolbar }

pub view Controls() {
  <section class="controls">
    <div class="note" class.in-replay={play.is_watching} class.day-has-begun={play.has_begun}>
      if play.is_demo {
        <h2>"One pipe. One button."</h2>
        <p>
          "Hold for hot water, let go for cold, and time each stretch to reach the right bather as their tap opens."
        </p>
      } else {
        <h2>{stage.game.day.title}</h2>
        <p>{stage.game.day.note}</p>
      }
    </div>
    match play.phase {
      none => if play.is_demo { <TakeOver/> } else { <ReplayButton/> }
      some(:closed) => <button class="big" on.click={play.restart()}>
        if play.is_practising { "Practise again" } else { "Play again" }
      </button>
      some(phase) => <PourButton phase={phase}/>
    }
    if play.is_practising {
      <p class="sr-only" role="status">
        if play.count > 0 { "Starting in {play.count}" }
      </p>
    }
    <div class="side">
      <p class="clock" role="timer" aria-label="Time to closing">
        {clock_time(stage.game.seconds_left())}
      </p>
      <Toolbar/>
    </div>
  </section>
}

view TakeOver() {
  live day = records.book.day_to_play()

  <button
    class="big"
    aria-label="Take over on {@day.title}"
    autofocus
    on.click={play.choose_day(@day)}
  >
    <strong>"Take over on {@day.title}"</strong>
    <small>"The attendant is showing how it's done"</small>
  </button>
}

view ReplayButton() {
  <button
    class="big"
    aria-label="Take over from here"
    disabled={stage.game.is_over()}
    on.click={play.take_over()}
  >
    <strong>"Take over from here"</strong>
    <small>"Beat {stage.game.shift.beat} of {stage.game.day.beats()}"</small>
  </button>
}

// What the pouring button shows, and what it tells a screen reader.
data Look {
  style: Literal,
  words: Text,
  hint: Text = "",
  label: Text? = none,
  is_pressed: Bool? = none,
  is_disabled: Bool? = none,
}

fn look_in(phase: Phase, is_hot: Bool, is_counting: Bool) -> Look {
  hint = match phase {
    :closing | :closed => return Look { style: "closing", words: "Closing time", is_disabled: true }
    :ready => "Your first press starts the day"
    :paused => "Paused. Press to carry on"
    :playing => if is_counting { "Hold now to begin with hot" } else { "Let go for cold" }
  }

  words = if is_hot { "Pouring hot" } else { "Hold for hot" }
  Look { style: "pour", words, hint, label: "Hot water", is_pressed: is_hot }
}

// It stays through closing time, since a button that took its place wouldn't hear a held pointer
// let go. For the same reason, it's never `disabled`.
view PourButton(phase: Phase) {
  live look = look_in(phase, play.is_pouring_hot, play.count > 0)

  fn pointer_down(id: Int) {
    play.press(:pointer(id))
    overlays.notice_click()
  }

  <button
    id="pour"
    class="big {@look.style}"
    aria-label={@look.label}
    aria-pressed={@look.is_pressed}
    aria-disabled={@look.is_disabled}
    autofocus
    // A player may begin to hold it straight after the tap that took over.
    data-allow-double-press={if play.is_practising { some("") } else { none }}
    on.pointerdown={if event.button == 0 { pointer_down(event.id) }}
    // With a handler for moves, the button still hears a pointer that has slid off it.
    on.pointermove={}
    on.pointerup={play.release(:pointer(event.id))}
    on.pointercancel={play.release(:pointer(event.id))}
    on.keydown.enter={commands.hold(event)}
    on.contextmenu.prevent={}
  >
    <strong>
      if play.count > 0 { <span class="count">"{play.count}"</span> } else { {@look.words} }
    </strong>
    <small>{@look.hint}</small>
  </button>
}
