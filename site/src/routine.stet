// Time passes in beats, and each bather works their tap to a routine that never changes.

pub const beats_per_second = 4

pub type Beat = Int where it >= 0
pub type Seconds = Int where 1 <= it <= 600

// The tap first opens after `first` seconds. Then it's `open` and `shut` by turns.
pub data Routine { first: Seconds, open: Seconds, shut: Seconds }

// The beats from `start` up to, but not including, `end`.
pub data Opening { start: Int, end: Int }

pub fn Routine.period(self) -> Int { (@open + @shut) * beats_per_second }

// The opening that's under way in this beat, or else the next one.
pub fn Routine.opening(self, beat: Beat) -> Opening {
  first_end = (@first + @open) * beats_per_second
  finished = if beat < first_end { 0 } else { (beat - first_end) / @period() + 1 }
  end = first_end + finished * @period()
  Opening { start: end - @open * beats_per_second, end }
}

pub fn Routine.is_open(self, beat: Beat) -> Bool { @opening(beat).start <= beat }

// The openings that have any beat from `from` up to `to`.
pub fn Routine.openings(self, from: Beat, to: Int) -> List<Opening> {
  var found = List<Opening>(), next = @opening(from)
  while next.start < to {
    found.push(next)
    next = Opening { start: next.start + @period(), end: next.end + @period() }
  }

  found
}
