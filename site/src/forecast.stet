// Looking ahead. The routines never change, so where each measure will end up is settled before the
// day begins, and only a pull of the chain can change it. Nothing here counts on a pull to come.
import ./routine { Beat }
import ./shift { Shift }
import ./water { Temperature }
import ./week { Day }

// For each measure of a day, by its serial, the position in the row of the bather who gets it.
pub type Route { takers: Map<Int, Int> }

pub fn Route.new(day: Day, pulled_at: Beat? = none) -> Route {
  var rehearsal = day.shift(), takers = Map<Int, Int>()
  while rehearsal.beat < day.beats() {
    if pulled_at == rehearsal.beat { rehearsal.pull() }
    rehearsal.step(:cold)
  }

  for draw in rehearsal.pipe.draws {
    taker = rehearsal.bathers.find_where(bather => bather.booking.slot == draw.slot) else continue
    takers[draw.measure.serial] = taker
  }

  Route { takers }
}

// It's none if the measure goes to the fern, or is still in the pipe at closing time.
pub fn Route.taker(self, serial: Int) -> Int? { @takers.get(serial) }

// Whether this measure, or any later one, goes to the bather.
pub fn Route.has_more_for(self, bather: Int, from: Int) -> Bool {
  @takers.any((serial, taker) => taker == bather and serial >= from)
}

// How many measures the next water to enter has. This looks past a dry beat, and sizes the yellow
// frame.
pub fn size_of_next_water(now: Shift) -> Int { now.inflow(now.beat + Int(now.is_dry(now.beat))) }

// The bathers who get the next beat's water, whom the slate lights and the attendant pours for. If
// that beat is dry, this takes just the first measure of the water after it. So the slate can light
// a second guest one beat after the yellow frame does.
pub fn Route.next_beats_takers(self, now: Shift) -> List<Int> {
  measures = if now.is_dry(now.beat) { 1 } else { now.inflow(now.beat) }
  List.filled_by(measures, i => now.pipe.entered + i).filter_map(serial => @taker(serial))
}

// Where each tub is heading: its temperature once it has had all that's already in the pipe for it,
// just before any new water arrives, or else at closing time.
pub fn outlook(now: Shift, closing: Int) -> List<Temperature> {
  var future = copy now
  var heading = now.bathers.map(bather => bather.tub)
  var is_settled = List.filled(now.bathers.size, false)
  while future.beat < closing and is_settled.has(false) {
    for i, bather in future.bathers {
      is_new = future.pipe.measures[bather.booking.slot].serial >= now.pipe.entered
      if is_new and bather.booking.routine.is_open(future.beat) { is_settled[i] = true }
    }

    future.step(:cold)
    for i, bather in future.bathers {
      if not is_settled[i] { heading[i] = bather.tub }
    }
  }

  heading
}
