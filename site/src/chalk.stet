// The attendant's chalk marks: who will get each measure, and where each tub is heading.
import ./forecast
import ./guests { Guest }
import ./layout { along, slot_size }
import ./pipe
import ./portraits { Portrait }
import ./stage
import ./water { Temperature, degree }

// The rail also has this many measures that haven't been poured yet.
const lead_in = 9

// It runs beside the pipe, and has the same origin. Its faces stay upright when the two are turned.
pub view Rail(turn: Int) {
  live game = stage.game
  live poured = @game.shift.pipe.measures.map(measure => measure.serial)
  live coming = List.filled_by(lead_in, i => @game.shift.pipe.entered + i)
  live moves = (@coming.reversed() + @poured).map(serial => @game.move(serial))

  <g class="rail" transform="translate(0 -44)">
    <rect
      class="board"
      x="-240"
      y="-19"
      width={along(F64(pipe.length)) + 236.0}
      height="38"
      rx="8"
    />
    for move in @moves {
      <g class="tag" transform="translate({along(move.place(stage.glide))} 0)">
        <Tag guest={@game.guest_for(move.serial)} turn={turn}/>
      </g>
    }
    <Gate measures={if @game.is_over() { 1 } else { forecast.size_of_next_water(@game.shift) }}/>
  </g>
}

// The yellow frame, round the measures that enter next. For just one, it stands over the valve.
view Gate(measures: Int) {
  right = if measures == 1 { -3.0 } else { 3.0 }
  width = F64(measures) * slot_size + 6.0

  <path class="gate" d="M{right - width} 19V-17h{width}V19"/>
}

view Tag(guest: Guest?, turn: Int) {
  if guest is some(taker) {
    <g class="face" data-guest={taker.name} transform="rotate({-turn}) translate(0 2) scale(0.34)">
      <Portrait guest={taker}/>
    </g>
  } else {
    <circle class="nobody" r="2"/>
  }
}

// The slate is 166 wide, and has a row for each bather.
pub view Slate() {
  live game = stage.game
  live heading = forecast.outlook(@game.shift, @game.day.beats())
  live next_takers = @game.route.next_beats_takers(@game.shift)
  live rows = if @game.day == :monday { 4 } else { @heading.size }

  <g class="slate">
    <rect class="board" width="166" height={36 + 31 * @rows} rx="8"/>
    <text class="title" x="83" y="21">"Heading for"</text>
    for i, bather in @game.shift.bathers key bather.booking.guest {
      guest = bather.booking.guest
      <g
        class="gauge"
        class.is-next={@next_takers.has(i)}
        class.is-served={not @game.route.has_more_for(i, @game.shift.pipe.entered)}
        data-guest={guest.name}
        transform="translate(0 {45 + 31 * i})"
      >
        <Gauge guest={guest} heading={@heading[i]}/>
      </g>
    }
    if @game.day == :monday {
      <Lesson
        is_his={not @next_takers.is_empty()}
        has_more={@game.route.has_more_for(0, @game.shift.pipe.entered)}
      />
    }
  </g>
}

table lesson(is_his: Bool, has_more: Bool) -> Str {
  true  | _     => "This water is his!\nHold to warm it, let go\nto cool it, and keep the\nneedle in the green."
  false | true  => "When his face is in\nthe yellow frame,\nthe water you pour\nwill be Yuzu's."
  false | false => "That's all he'll get.\nNow watch it arrive."
}

// Monday has only one bather, which leaves room on the slate to teach the game.
view Lesson(is_his: Bool, has_more: Bool) {
  <g class="lesson">
    for i, line in lesson(is_his, has_more).lines() key i {
      <text x="83" y={85 + 19 * i}>{line}</text>
    }
  </g>
}

// Every gauge has its guest's favorite in the middle, so the aim is the same on all of them.
view Gauge(guest: Guest, heading: Temperature) {
  per_degree = 4.0
  band = (F64(guest.leeway) + 0.5) * per_degree
  offset = (F64(heading) / F64(degree) - F64(guest.favorite)).clamp(-10.5, 10.5) * per_degree

  <rect class="highlight" x="5" y="-15" width="156" height="30" rx="6"/>
  <g transform="translate(21 2) scale(0.31)">
    <Portrait guest={guest} expression={:showing(guest.feeling(heading))}/>
  </g>
  <g transform="translate(82 0)">
    <rect class="too-cold" x="-43" y="-4" width="43" height="8" rx="4"/>
    <rect class="too-hot" y="-4" width="43" height="8" rx="4"/>
    <rect class="band" x={-band} y="-6" width={2.0 * band} height="12" rx="2"/>
    <rect
      class="needle"
      x="-2.5"
      y="-11"
      width="5"
      height="22"
      rx="2.5"
      style.translate="{offset}px 0"
    />
  </g>
  <text class="degrees" x="158" y="5.5">"{guests.reading(heading)}°"</text>
}
