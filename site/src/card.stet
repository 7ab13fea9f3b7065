// The card that goes with each tub: what its bather likes, how the day is going, and their routine.
import ./opinion { Opinion }
import ./routine { Routine, beats_per_second }
import ./shift { Bather }
import ./stage

// The timetable shows this many beats ahead, across this width.
const horizon = 16 * beats_per_second
const track_width = 152.0

// A card is 176 wide and 118 high.
pub view Card(bather: Bather) {
  live guest = bather.booking.guest
  live comfort = Opinion.of(bather).comfort()

  <g class="tub-card" data-guest={@guest.name}>
    <rect class="paper" width="176" height="118" rx="10"/>
    <text class="name" x="12" y="26">{@guest.nickname}</text>
    <text class="likes" x="12" y="47">"Likes {@guest.lowest()}–{@guest.highest()}°"</text>
    <text class="comfort" x="164" y="27">"{@comfort}%"</text>
    <text class="caption" x="164" y="46">"happy"</text>
    <path class="rule" d="M12 58H164"/>
    <Timetable routine={bather.booking.routine}/>
  </g>
}

// Each opening is a bar, which slides left. The tap is open while one touches the left end.
view Timetable(routine: Routine) {
  live beat = stage.game.shown_beat()
  live closing = stage.game.day.beats()
  live openings = routine.openings(@beat, min(@beat + horizon, @closing))
  live is_open = routine.is_open(@beat) and not stage.game.is_over()

  <g class="timetable" class.is-open={@is_open} transform="translate(12 78)">
    <text class="status">{status(routine, @beat, @closing, @is_open)}</text>
    <rect class="track" y="10" width={track_width} height="18" rx="3"/>
    for opening in @openings {
      (left, right) =
        (track_x(opening.start, stage.time), track_x(min(opening.end, @closing), stage.time))
      <rect
        class="opening"
        class.is-now={opening.start <= @beat}
        x={left}
        y="10"
        width={right - left}
        height="18"
        rx="3"
      />
    }
    <path class="now" d="M0 7v24"/>
  </g>
}

fn track_x(beat: Int, time: F64) -> F64 {
  ((F64(beat) - time) / F64(horizon)).clamp(0.0, 1.0) * track_width
}

fn status(routine: Routine, beat: Int, closing: Int, is_open: Bool) -> Text {
  if is_open { return "Tap open" }
  next = routine.opening(beat)
  if next.start >= closing or next.start <= beat { return "Done for today" }
  "Tap opens in {(next.start - beat).ceil_div(beats_per_second)} s"
}
