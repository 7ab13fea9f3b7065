// Time passes in beats, and each bather works their tap to a routine that never changes.

pub const beats_per_second = 4

pub type Beat = Int where it >= 0
pub type Seconds = Int where 1 <= it <= 600

pub fn clock_time(seconds: Int) -> Text { "{seconds / 60}:{(seconds % 60).zero_pad(2)}" }

// The tap first opens after `first` seconds. Then it's `open` and `shut` by turns.
pub data Routine { first: Seconds, open: Seconds, shut: Seconds }

// The beats from `start` up to, but not including, `end`.
pub data Stretch { key start: Int, end: Int }

pub fn Routine.period(self) -> Int { (@open + @shut) * beats_per_second }

// The opening that's under way in this beat, or else the next one.
pub fn Routine.opening(self, beat: Beat) -> Stretch {
  // What the bather's card and hand announce is what the tap does.
  claim beat < result.end and is_turn(self, result)
  claim every later: Beat {
    if beat <= later < result.end { @is_open(later) == (later >= result.start) }
  }

  first_end = (@first + @open) * beats_per_second
  finished = if beat < first_end { 0 } else { (beat - first_end) / @period() + 1 }
  end = first_end + finished * @period()
  Stretch { start: end - @open * beats_per_second, end }
}

pub fn Routine.is_open(self, beat: Beat) -> Bool {
  claim never panics
  spec second = beat / 4
  claim result == (second >= @first and (second - @first) % (@open + @shut) < @open)

  since_first = beat - @first * beats_per_second
  since_first >= 0 and since_first % @period() < @open * beats_per_second
}

// The openings that have any beat from `from` up to `to`.
pub fn Routine.openings(self, from: Beat, to: Int) -> List<Stretch> {
  claim every beat in from..to {
    result.any(opening => opening.start <= beat < opening.end) == @is_open(beat)
  }

  var found = List<Stretch>(), next = @opening(from)
  while next.start < to {
    invariant is_turn(self, next) and from < next.end
    invariant every opening in found { opening.end <= next.start }
    invariant every beat: Beat {
      if from <= beat < next.start {
        found.any(opening => opening.start <= beat < opening.end) == @is_open(beat)
      }
    }

    found.push(next)
    next = Stretch { start: next.start + @period(), end: next.end + @period() }
  }

  found
}

// Whether this is one of the routine's openings, from its first beat to its last.
spec fn is_turn(routine: Routine, opening: Stretch) -> Bool {
  since_first = opening.start - routine.first * beats_per_second
  since_first >= 0
    and since_first % routine.period() == 0
    and opening.end == opening.start + routine.open * beats_per_second
}
