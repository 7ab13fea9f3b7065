// The shift jumps a whole beat at a time, and this works out where to draw the water and the chain
// in between.
part of game

// The beat that the picture is showing, which is the last that was played.
pub fn Game.shown_beat(self) -> Beat { max(@shift.beat - 1, 0) }

// A measure on its way from one slot to another. Slots below 0 are before the pipe's mouth.
pub data Move { key serial: Int, from: Int, to: Int }

pub fn Move.place(self, glide: F64) -> F64 { F64(@from) + F64(@to - @from) * glide }

// The measures that left the pipe when the water last moved.
pub fn Game.leaving(self) -> List<Draw> { @shift.pipe.draws[@earlier.draws.size..] }

// How far through that move the picture should be, from 0 to 1, at a `time` that's counted in
// beats. A move that's followed by a dry beat takes that one too.
pub fn Game.glide(self, time: F64) -> F64 {
  beats = if @shift.is_dry(@moved_in + 1) { 2.0 } else { 1.0 }
  ((time - F64(@moved_in)) / beats).clamp(0.0, 1.0)
}

// The last move of a measure that's in the pipe, or is still to be poured.
pub fn Game.move(self, serial: Int) -> Move {
  Move { serial, from: slot_of(serial, @earlier), to: slot_of(serial, @shift.pipe) }
}

fn slot_of(serial: Int, water: Pipe) -> Int {
  if serial >= water.entered { return water.entered - 1 - serial }
  water.measures.find_where(measure => measure.serial == serial) else panic("it has been drawn")
}

pub type ChainLook = ready | down | used

// The chain stays down while the picture shows the pull's last beat.
pub fn Game.chain_look(self) -> ChainLook {
  start = @shift.pulled_at else return :ready
  if @shown_beat() - start < shift.pull_beats and not @is_over() { :down } else { :used }
}
