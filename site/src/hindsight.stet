// Looking back over a day: where a tub's water came from, and when things went wrong.
import ./game { Game }
import ./guests { reading }
import ./pipe
import ./routine { Beat, Stretch }
import ./shift { Bather, Shift }
import ./water { Heat }

// A poured measure entered in the beat that was played after `beat`.
pub type Source = nothing_drawn | there_at_opening | poured(heat: Heat, beat: Beat)

// Where the latest measure that was drawn at this slot came from.
pub fn source(now: Shift, slot: Int) -> Source {
  latest = now.pipe.draws.last_where(draw => draw.slot == slot) else return :nothing_drawn
  if latest.measure.serial < pipe.length { return :there_at_opening }
  :poured(latest.measure.heat, entry_beat(now, latest.measure.serial))
}

fn entry_beat(now: Shift, serial: Int) -> Beat {
  var entered = pipe.length
  for beat in 0..now.beat {
    entered += now.inflow(beat)
    if serial < entered { return beat }
  }

  panic("it hasn't been poured yet")
}

spec fn covers(found: [Stretch], beat: Int) -> Bool { found.any(it => it.start <= beat < it.end) }

// Creeping water enters only in every other beat, and the beats between don't break a stretch.
pub fn hot_pours(game: Game) -> List<Stretch> {
  is_dry = List.filled_by(game.feeds.size, beat => game.shift.is_dry(beat))
  is_hot = List.filled_by(game.feeds.size, beat => game.feeds[beat] == :hot and not is_dry[beat])
  stretches(List.filled_by(is_hot.size, beat => {
    is_hot[beat] or (is_dry[beat] and is_hot.get(beat - 1) == true and is_hot.get(beat + 1) == true)
  }))
}

pub fn too_hot(bather: Bather) -> List<Stretch> {
  claim every beat, tub in bather.history {
    covers(result, beat) == (reading(tub) > bather.booking.guest.highest())
  }

  stretches(bather.history.map(tub => bather.booking.guest.feeling(tub).is_too_hot()))
}

pub fn too_cold(bather: Bather) -> List<Stretch> {
  claim every beat, tub in bather.history {
    covers(result, beat) == (reading(tub) < bather.booking.guest.lowest())
  }

  stretches(bather.history.map(tub => bather.booking.guest.feeling(tub).is_too_cold()))
}

fn stretches(is_marked: [Bool]) -> List<Stretch> {
  claim every beat, is_wanted in is_marked { covers(result, beat) == is_wanted }

  var found = List<Stretch>(), start = 0
  for beat in 0..is_marked.size {
    invariant 0 <= start <= beat and every it in found { it.end <= beat }
    invariant every past in 0..beat {
      (covers(found, past) or (past >= start and is_marked.get(beat) == true)) == is_marked[past]
    }

    if not is_marked[beat] {
      start = beat + 1
    } else if is_marked.get(beat + 1) != true {
      found.push(Stretch { start, end: beat + 1 })
    }
  }

  found
}
