// The controls of a replay.
import icons { Icon }
import ./game { Game }
import ./hindsight { Source }
import ./play
import ./replay { Replay }
import ./routine { Stretch, clock_time }
import ./shift { Bather }
import ./small_button { SmallButton }
import ./stage
import ./week { Day }

pub view ReplayControls(replay: Replay) {
  <section class="replay" aria-label="Replay controls">
    <div class="sources" role="group" aria-label="Each guest's latest measure">
      <p class="heading" aria-hidden="true">"Latest measure"</p>
      for bather in stage.game.shift.bathers key bather.booking.guest {
        <LatestMeasure bather={bather}/>
      }
    </div>
    <Timeline replay={replay}/>
  </section>
}

view LatestMeasure(bather: Bather) {
  live source = hindsight.source(stage.game.shift, bather.booking.slot)

  fn follow() {
    :poured(_, beat) = @source else return
    play.move_to(beat)

    // This button may have nothing to follow from there.
    Window.focus("beat")
  }

  <button
    class="source pale"
    class.is-hot={@source is :poured(:hot, _)}
    class.is-cold={@source is :poured(:cold, _)}
    data-guest={bather.booking.guest.name}
    disabled={@source is not :poured(_, _)}
    on.click={follow()}
  >
    <b>{bather.booking.guest.nickname}</b>
    " "
    <span>{describe(@source, stage.game.day)}</span>
  </button>
}

fn describe(source: Source, day: Day) -> Text {
  match source {
    :nothing_drawn => "Nothing drawn yet"
    :there_at_opening => "In the pipe at opening"
    :poured(heat, beat) =>
      "{if heat == :hot { "Hot" } else { "Cold" }}, poured at {clock_time(day.seconds_left(beat))}"
  }
}

view Timeline(replay: Replay) {
  live beat: Int = stage.game.shift.beat

  <div class="timeline">
    <SmallButton class="step" label="Back a beat" keys="←" on.click={play.move_by(-1)}>
      <Icon name={icons.chevron_left}/>
    </SmallButton>
    <input
      id="beat"
      type="range"
      aria-label="Beat"
      min="0"
      max={replay.last_beat()}
      value={@beat}
      on.input={play.move_to(value)}
    />
    <SmallButton class="step" label="Forward a beat" keys="→" on.click={play.move_by(1)}>
      <Icon name={icons.chevron_right}/>
    </SmallButton>
    <Strip whole={replay.whole}/>
  </div>
}

view Strip(whole: Game) {
  live poured = hindsight.hot_pours(whole)

  <Lane name="Hot in" label="Hot water entered {when(@poured)}" beats={whole.shift.beat}>
    for it in @poured {
      <rect class="hot" x={it.start} width={it.end - it.start} height="3"/>
    }
  </Lane>
  for bather in whole.shift.bathers key bather.booking.guest { <GuestLane bather={bather}/> }
}

// Too hot is drawn high and too cold low, so that they can be told apart without their colors.
view GuestLane(bather: Bather) {
  live name = bather.booking.guest.nickname
  live hot = hindsight.too_hot(bather)
  live cold = hindsight.too_cold(bather)

  <Lane
    name={@name}
    label="{@name} was too hot {when(@hot)}, and too cold {when(@cold)}"
    beats={bather.history.size}
  >
    for it in @hot {
      <rect class="hot" x={it.start} width={it.end - it.start} height="2"/>
    }
    for it in @cold {
      <rect class="cold" x={it.start} y="1" width={it.end - it.start} height="2"/>
    }
  </Lane>
}

view Lane(name: Str, label: Str, beats: Int, children: view()) {
  <span class="lane-name" aria-hidden="true">{name}</span>
  <svg
    class="lane"
    viewBox="0 0 {beats} 3"
    preserveAspectRatio="none"
    role="img"
    aria-label={label}
  >
    children()
    <path class="cursor" d="M{stage.game.shift.beat} 0v3"/>
  </svg>
}

// A player counts beats from 1.
fn when(stretches: [Stretch]) -> Text {
  if stretches.is_empty() { return "at no time" }
  stretches
    .map(it => if it.end == it.start + 1 {
      "in beat {it.end}"
    } else {
      "in beats {it.start + 1} to {it.end}"
    })
    .join(", ")
}
