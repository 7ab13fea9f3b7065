// A day worked out straight from the rules in README.md, for tests to compare the game with. It
// takes only the bookings and the guests' tastes from the program, and shares none of its logic.
import ./guests { Guest }
import ./shift { Booking }
import ./water { Heat }
import ./week { Day }

// What the player does in a beat. A tap is over before the beat is played.
pub type Touch = hold | let_go | tap

// The beats at which the player tries the chain. The longest day has 320.
pub type Tug = Int where 0 <= it < 320
pub type Tugs = List<Tug>

pub data PlainTub {
  booking: Booking,
  thousandths: Int,
  is_open: Bool = false,
  beats_to_turn: Int,
  // What the thermometer has shown at the end of each beat.
  shown: List<Int> = [],
  // The last measure that the tap drew, and how many beats had been played when it was poured.
  latest: (Heat, Int?)? = none,
}

pub data PlainDay {
  tubs: List<PlainTub>,
  pipe: List<Heat>,
  // For each slot. It's none for water that was there at opening.
  poured_at: List<Int?>,
  beat: Int = 0,
  is_held: Bool = false,
  owes_hot: Bool = false,
  has_pulled: Bool = false,
  drains_owed: Int = 0,
  hot: Int = 0,
  cold: Int = 0,
  to_tubs: Int = 0,
  to_fern: Int = 0,
}

pub fn PlainDay.new(day: Day) -> PlainDay {
  tubs = day.bookings().map(booking => PlainTub {
    booking,
    thousandths: booking.guest.favorite * 1000,
    beats_to_turn: booking.routine.first * 4,
  })

  PlainDay { tubs, pipe: List.filled(40, Heat.cold), poured_at: List<Int?>.filled(40, none) }
}

pub fn PlainDay.pull(edit self) {
  if not @has_pulled { @drains_owed = 12 }
  @has_pulled = true
}

pub fn PlainDay.play(edit self, touch: Touch) {
  if touch == :tap or (touch == :hold and not @is_held) { @owes_hot = true }
  @is_held = touch == :hold

  // All the taps draw at once, and only then does the water move.
  var gaps = List<Int>()
  for edit tub in @tubs {
    slot = tub.booking.slot
    if tub.soak(@pipe[slot]) {
      gaps.push(slot)
      tub.latest = (@pipe[slot], @poured_at[slot])
    }
  }

  @to_tubs += gaps.size
  if @drains_owed > 0 or (gaps.is_empty() and @beat % 2 == 0) {
    gaps.push(39)
    @to_fern += 1
  }

  if @drains_owed > 0 { @drains_owed -= 1 }
  feed: Heat = if @is_held or @owes_hot { :hot } else { :cold }
  var moved = List.filled(gaps.size, feed), dates = List.filled(gaps.size, some(@beat))
  for slot, heat in @pipe {
    if gaps.has(slot) { continue }
    moved.push(heat)
    dates.push(@poured_at[slot])
  }

  (@pipe, @poured_at) = (moved, dates)
  if feed == :hot { @hot += gaps.size } else { @cold += gaps.size }
  if not gaps.is_empty() { @owes_hot = false }
  @beat += 1
}

// Returns whether the tap drew.
fn PlainTub.soak(edit self, beside: Heat) -> Bool {
  if @beats_to_turn == 0 {
    @is_open = not @is_open
    @beats_to_turn = 4 * (if @is_open { @booking.routine.open } else { @booking.routine.shut })
  }

  @beats_to_turn -= 1
  if @is_open {
    @thousandths = (24 * @thousandths + (if beside == :hot { 60_000 } else { 5000 })) / 25
  }

  @thousandths -= (@thousandths - 22_000) / 600
  @shown.push((@thousandths + 500) / 1000)
  @is_open
}

pub fn PlainTub.guest(self) -> Guest { @booking.guest }

pub fn PlainTub.too_cold(self) -> Int {
  @shown.count(degrees => degrees < @guest().favorite - @guest().leeway)
}

pub fn PlainTub.too_hot(self) -> Int {
  @shown.count(degrees => degrees > @guest().favorite + @guest().leeway)
}

pub fn PlainTub.percent_happy(self) -> Int {
  100 * (@shown.size - @too_cold() - @too_hot()) / @shown.size
}

pub fn PlainTub.each_second(self) -> List<Int> {
  List.filled_by(@shown.size / 4, second => @shown[4 * second + 3])
}
