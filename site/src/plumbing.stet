// The pipe and the water in it. It's drawn along the x axis, with its mouth at the origin.
import ./layout { Layout, Point, along, slot_size }
import ./pipe
import ./play
import ./shift
import ./stage
import ./water { Heat }
import ./week

const pipe_length = F64(pipe.length) * slot_size

pub view Plumbing(plan: Layout) {
  for slot in week.taps { <Outlet slot={slot} way={plan.outlet(slot)}/> }
  <Outlet slot={shift.drain} way={plan.outlet(shift.drain)}/>
  <rect class="casing" x="-12" y="-19" width={pipe_length + 18.0} height="38" rx="12"/>
  <rect class="bore" x="-12" y="-14" width={pipe_length + 13.0} height="28" rx="7"/>
  <Leaving plan={plan}/>
  <Water/>
  <path class="glint" d="M8 -9H{pipe_length - 8.0}"/>
  for slot in week.taps {
    <rect class="collar" x={along(F64(slot)) - 14.0} y="-18" width="28" height="36" rx="6"/>
  }
  <Valve/>
}

view Outlet(slot: Int, way: Point) {
  <path class="spur" d="M{along(F64(slot))} 0l{way.x} {way.y}"/>
  <path class="spur-bore" d="M{along(F64(slot))} 0l{way.x} {way.y}"/>
}

view Water() {
  live water = stage.game.shift.pipe.measures.map(it => (it.heat, stage.game.move(it.serial)))

  <g class="water">
    for (heat, move) in @water key move.serial {
      // A measure that's waiting its turn is still inside the valve.
      <g transform="translate({along(max(move.place(stage.glide), -1.0))} 0)">
        <Drop heat={heat}/>
      </g>
    }
  </g>
}

// Each measure that has just been drawn shrinks, and slides down its spur.
view Leaving(plan: Layout) {
  live scale = max(1.0 - stage.glide * 3.0, 0.45)

  if stage.glide < 1.0 {
    for draw in stage.game.leaving() key draw.measure.serial {
      way = plan.outlet(draw.slot)
      at = Point { x: along(F64(draw.slot)) + way.x * stage.glide, y: way.y * stage.glide }
      <g class="leaving" transform="{at.translation()} scale({@scale})">
        <Drop heat={draw.measure.heat}/>
      </g>
    }
  }
}

// Hot and cold each have a mark, so that they can be told apart without their colors.
view Drop(heat: Heat) {
  <rect class="measure {heat.name}" x="-11.5" y="-13" width="23" height="26" rx="5"/>
  match heat {
    :hot => <path class="mark" d="M-3 6q-3-3 0-5.5t0-5.5M3 6q-3-3 0-5.5t0-5.5"/>
    :cold => <path class="mark faint" d="M0 -4v10M-4.3 -1.5l8.6 5M4.3 -1.5l-8.6 5"/>
  }
}

view Valve() {
  <g class="valve" class.is-hot={play.is_pouring_hot} transform="translate({along(-1.0) - 6.0} 0)">
    <circle class="housing" r="22"/>
    <circle class="lamp" r="14"/>
    <path class="lever" d="M-9 0H9M3 -6l6 6-6 6"/>
  </g>
}
