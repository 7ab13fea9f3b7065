// The seven days, and who comes on each.
import ./guests { Guest }
import ./routine { Beat, Routine, Seconds, beats_per_second }
import ./shift { Booking, Shift, TapSlot }

// Where the five taps are along the pipe.
pub const taps: List<TapSlot> = [5, 13, 21, 29, 37]

pub table Day | title: Str  | seconds: Int | note: Str {
  monday      | "Monday"    | 45           | "A quiet start. Mr. Yuzu likes it hot, but he is not a soup."
  tuesday     | "Tuesday"   | 50           | "One hot tub, one ice bath, one pipe. They take turns, at least."
  wednesday   | "Wednesday" | 60           | "Fenwick wants it lukewarm, and the boiler doesn't do lukewarm."
  thursday    | "Thursday"  | 60           | "Two taps at once, and the water runs twice as fast."
  friday      | "Friday"    | 60           | "The Duchess is in, at the far end, and she notices every degree."
  saturday    | "Saturday"  | 75           | "Some stretches get shared. Please one guest now, and the other after."
  sunday      | "Sunday"    | 80           | "A full house. Good luck, and mind the fern."
}

pub fn Day.beats(self) -> Int { @seconds * beats_per_second }

pub fn Day.seconds_left(self, beat: Beat) -> Int { (@beats() - beat).ceil_div(beats_per_second) }

pub fn Day.next(self) -> Day? { Day.all.get(Int(self) + 1) }

pub fn Day.shift(self) -> Shift { Shift(@bookings()) }

pub fn Day.bookings(self) -> List<Booking> {
  match self {
    :monday => [book(:capybara, tap: 1, first: 8, open: 4, shut: 4)]
    :tuesday => [
      book(:monkey, tap: 1, first: 8, open: 3, shut: 7),
      book(:penguin, tap: 3, first: 3, open: 3, shut: 7),
    ]
    :wednesday => [
      book(:capybara, tap: 0, first: 3, open: 3, shut: 8),
      book(:frog, tap: 2, first: 19, open: 4, shut: 7),
      book(:walrus, tap: 4, first: 17, open: 2, shut: 9),
    ]
    :thursday => [
      book(:penguin, tap: 0, first: 2, open: 2, shut: 9),
      book(:monkey, tap: 2, first: 13, open: 3, shut: 7),
      book(:frog, tap: 3, first: 19, open: 4, shut: 6),
    ]
    :friday => [
      book(:monkey, tap: 0, first: 14, open: 2, shut: 9),
      book(:walrus, tap: 1, first: 2, open: 2, shut: 10),
      book(:frog, tap: 2, first: 19, open: 4, shut: 8),
      book(:cat, tap: 4, first: 19, open: 2, shut: 9),
    ]
    :saturday => [
      book(:capybara, tap: 1, first: 16, open: 4, shut: 7),
      book(:penguin, tap: 2, first: 2, open: 4, shut: 7),
      book(:cat, tap: 3, first: 12, open: 3, shut: 8),
      book(:walrus, tap: 4, first: 9, open: 2, shut: 9),
    ]
    :sunday => [
      book(:walrus, tap: 0, first: 19, open: 2, shut: 10),
      book(:monkey, tap: 1, first: 17, open: 2, shut: 9),
      book(:cat, tap: 2, first: 19, open: 4, shut: 8),
      book(:penguin, tap: 3, first: 3, open: 4, shut: 8),
      book(:capybara, tap: 4, first: 15, open: 2, shut: 9),
    ]
  }
}

fn book(guest: Guest, tap: Int, first: Seconds, open: Seconds, shut: Seconds) -> Booking {
  Booking { guest, slot: taps[tap], routine: Routine { first, open, shut } }
}
