// One day at the bathhouse, a beat at a time.
import ./guests { Feeling, Guest }
import ./pipe { Draw, Pipe, Slot }
import ./routine { Beat, Routine }
import ./tub
import ./water { Heat, Temperature, degree }

// The pipe's last slot drains into the fern.
pub const drain: Slot = pipe.length - 1

// A pull of the fern's chain holds the drain open for this many beats.
pub const pull_beats = 12

pub type TapSlot = Int where 0 <= it < drain

// A guest's place in the row, and when they use the tap there.
pub data Booking { guest: Guest, slot: TapSlot, routine: Routine }

// `history` has the temperature of the tub at the end of each beat so far.
pub data Bather { booking: Booking, tub: Temperature, history: List<Temperature> = [] }

pub fn Bather.feeling(self) -> Feeling { @booking.guest.feeling(@tub) }

pub type Shift {
  pub readonly pipe: Pipe,
  pub readonly bathers: List<Bather>,
  pub readonly beat: Beat,
  // How many beats had been played when the chain was pulled, if it has been.
  pub readonly pulled_at: Beat? = none,
}
  claim every far in 0..@bathers.size {
    every near in 0..far { @bathers[near].booking.slot < @bathers[far].booking.slot }
  }
  // No water has leaked: all that has left went into somebody's tub, or down the drain.
  claim every draw in @pipe.draws {
    draw.slot == drain or @bathers.any(bather => bather.booking.slot == draw.slot)
  }
  // Every bather has lived through every beat.
  claim every bather in @bathers { bather.history.size == @beat }
  // The water never stands still for long. This also keeps the count of beats from overflowing.
  claim @beat <= 2 * @pipe.draws.size

// Whether each booking is further along the pipe than those before it.
pub fn is_in_order(bookings: [Booking]) -> Bool {
  claim result == (every far in 0..bookings.size {
    every near in 0..far { bookings[near].slot < bookings[far].slot }
  })

  for far in 0..bookings.size {
    for near in 0..far {
      if bookings[near].slot >= bookings[far].slot { return false }
    }
  }

  true
}

// Each tub starts just as its guest likes it.
pub fn Shift.new(bookings: [Booking]) -> Shift {
  require is_in_order(bookings)
  claim result.beat == 0 and result.pipe.draws.is_empty() and result.pulled_at is none
  claim result.pipe.measures.all(measure => measure.heat == :cold)
  claim result.bathers.map(bather => bather.booking) == bookings
  claim every bather in result.bathers { bather.feeling() == :pleasant }

  bathers = bookings.map(booking => Bather { booking, tub: booking.guest.favorite * degree })
  Shift { pipe: Pipe(), bathers, beat: 0 }
}

fn Shift.taps_open_in(self, beat: Beat) -> Int {
  @bathers.count(bather => bather.booking.routine.is_open(beat))
}

pub fn Shift.open_taps(self) -> Int {
  claim never panics
  claim result == tapped(@bathers, @pipe, @beat).size

  @taps_open_in(@beat)
}

// Only a day's first pull does anything.
pub fn Shift.pull(edit self) {
  claim @pulled_at == (old @pulled_at else @beat)
  claim identical(@pipe, old @pipe) and identical(@bathers, old @bathers) and @beat == old @beat

  if @pulled_at is none { @pulled_at = @beat }
}

// While every tap is shut, the drain keeps the water creeping at half of one tap's speed. During a
// pull, it draws in every beat.
fn Shift.drain_runs(self, beat: Beat, open_taps: Int) -> Bool {
  is_pulled = @pulled_at is some(start) and 0 <= beat - start < pull_beats
  is_pulled or (open_taps == 0 and beat % 2 == 0)
}

pub fn Shift.is_draining(self) -> Bool {
  claim never panics
  spec all_shut = every bather in @bathers { not bather.booking.routine.is_open(@beat) }
  spec is_pulled = @pulled_at is some(start) and start <= @beat < start + 12
  claim result == (is_pulled or (all_shut and @beat % 2 == 0))

  @drain_runs(@beat, @open_taps())
}

// How many measures enter in a beat, past or to come. The routines and the chain settle that.
pub fn Shift.inflow(self, beat: Beat) -> Int {
  claim if beat == @beat { result == @open_taps() + Int(@is_draining()) }

  open = @taps_open_in(beat)
  open + Int(@drain_runs(beat, open))
}

// No water enters in a dry beat, and some always does in the one after.
pub fn Shift.is_dry(self, beat: Beat) -> Bool { @inflow(beat) == 0 }

// A beat whose inflow the chain changes gets just one measure more, and a day's first and last such
// beats are among twelve in a row.
pub proof fn chain_gives_little(now: Shift, first: Beat, last: Beat) {
  require now.inflow(first) != usual_inflow(now, first)
    and now.inflow(last) != usual_inflow(now, last)
  claim now.pulled_at is not none
  claim now.inflow(first) == usual_inflow(now, first) + 1 and last - first < 12
}

spec fn usual_inflow(now: Shift, beat: Beat) -> Int {
  max(now.bathers.count(bather => bather.booking.routine.is_open(beat)), 1 - beat % 2)
}

// Plays one beat, in which all the water that enters is of the kind `feed`.
pub fn Shift.step(edit self, feed: Heat) {
  claim @follows(old self, feed)

  is_draining = @is_draining()
  serve(edit @bathers, edit @pipe, @beat, feed)
  prove every bather in old @bathers { @bathers.any(it => it.booking.slot == bather.booking.slot) }
  prove every draw in tapped(old @bathers, old @pipe, @beat) {
    (old @bathers).any(bather => bather.booking.slot == draw.slot)
  }

  if is_draining { _ = @pipe.draw(drain, feed) }
  @beat += 1
}

// The rules of a beat, which `step` and the game that calls it are both proved to keep.
pub spec fn Shift.follows(self, was: Shift, feed: Heat) -> Bool {
  // An open tap draws what was beside it as the beat began, whatever the other taps do, and each
  // tub gets only what its own tap drew.
  tubs_are_served = @bathers.size == was.bathers.size and every i in 0..@bathers.size {
    is_a_beat_later(@bathers[i], was.bathers[i], was.pipe, was.beat)
  }

  // No water leaves but by an open tap, or by the drain, which takes just what was at the far end.
  by_taps = tapped(was.bathers, was.pipe, was.beat)
  drawn = if was.is_draining() { by_taps + [beside(was.pipe, drain)] } else { by_taps }

  // One measure enters for each that's drawn, and all that enters is what the player chose.
  entering = was.open_taps() + Int(was.is_draining())
  is_chosen = every slot in 0..pipe.length {
    @pipe.measures[slot].serial < was.pipe.entered or @pipe.measures[slot].heat == feed
  }

  @beat == was.beat + 1
    and @pulled_at == was.pulled_at
    and tubs_are_served
    and @pipe.draws == was.pipe.draws + drawn
    and @pipe.entered == was.pipe.entered + entering
    and is_chosen
    and is_fed(@pipe, was.pipe, feed)
    and keeps_its_heat(@pipe, was.pipe)
}

// A draw moves only the water behind it. So if the nearest tap goes first, each of the others still
// finds the measure that was beside it.
fn serve(edit bathers: List<Bather>, edit water: Pipe, beat: Beat, feed: Heat) {
  proved require every far in 0..bathers.size {
    every near in 0..far { bathers[near].booking.slot < bathers[far].booking.slot }
  }

  claim bathers.size == (old bathers).size
  claim every i in 0..bathers.size {
    is_a_beat_later(bathers[i], (old bathers)[i], old water, beat)
  }

  claim water.draws == (old water).draws + tapped(old bathers, old water, beat)
  claim is_fed(water, old water, feed)
  claim keeps_its_heat(water, old water)
  claim water.measures[drain] == (old water).measures[drain]
  claim every slot in 0..pipe.length {
    water.measures[slot].serial < (old water).entered or water.measures[slot].heat == feed
  }

  for at in 0..bathers.size {
    invariant every slot in 0..pipe.length {
      if at == 0 or slot > (old bathers)[at - 1].booking.slot {
        water.measures[slot] == (old water).measures[slot]
      }
    }

    bathers[at].soak(edit water, beat, feed)
  }
}

fn Bather.soak(edit self, edit water: Pipe, beat: Beat, feed: Heat) {
  if @booking.routine.is_open(beat) { @tub = tub.mixed(@tub, water.draw(@booking.slot, feed).heat) }
  @tub = tub.settled(@tub)
  @history.push(@tub)
}

// Whether all that has been poured in between is of the kind `feed`.
spec fn is_fed(now: Pipe, was: Pipe, feed: Heat) -> Bool {
  now.poured(feed) - was.poured(feed) == now.entered - was.entered
}

// Whether each measure that was already in the pipe is as hot or as cold as it was.
spec fn keeps_its_heat(now: Pipe, was: Pipe) -> Bool {
  every measure in now.measures { measure.serial >= was.entered or was.measures.has(measure) }
}

spec fn beside(water: Pipe, slot: Slot) -> Draw { Draw { measure: water.measures[slot], slot } }

spec fn tapped(bathers: [Bather], water: Pipe, beat: Beat) -> [Draw] {
  bathers
    .filter(bather => bather.booking.routine.is_open(beat))
    .map(bather => beside(water, bather.booking.slot))
}

spec fn is_a_beat_later(now: Bather, was: Bather, water: Pipe, beat: Beat) -> Bool {
  heat = water.measures[was.booking.slot].heat
  mixed = if was.booking.routine.is_open(beat) { tub.mixed(was.tub, heat) } else { was.tub }
  now.booking == was.booking
    and now.tub == tub.settled(mixed)
    and now.history == was.history + [now.tub]
}
