// What there is to hear. Each tub drips on its own note, so a day's routines make a little tune.
import ./game { Game }
import ./shift { Bather }
import ./week

// `pitch` is in hertz, and the times are in seconds.
pub data Note { pitch: F64, delay: F64 = 0.0, length: F64, loudness: F64 }

// A pentatonic scale, in which any taps sound well together.
const scale: List<F64> = [261.6, 293.7, 329.6, 392.0, 440.0]

pub const closing_bell: List<Note> = [
  Note { pitch: 784.0, length: 1.2, loudness: 0.12 },
  Note { pitch: 659.3, delay: 0.25, length: 1.2, loudness: 0.12 },
  Note { pitch: 523.3, delay: 0.5, length: 1.8, loudness: 0.12 },
]

const grumble: List<Note> = [
  Note { pitch: 185.0, length: 0.2, loudness: 0.2 },
  Note { pitch: 155.6, delay: 0.14, length: 0.35, loudness: 0.2 },
]

// The notes for the beat that was just played. Cold water drips an octave above hot.
pub fn notes(game: Game) -> List<Note> {
  var heard = List<Note>()
  for draw in game.leaving() {
    tap = week.taps.find_where(slot => slot == draw.slot) else continue
    octave = if draw.measure.heat == :cold { 2.0 } else { 1.0 }
    heard.push(Note { pitch: scale[tap] * octave, length: 0.22, loudness: 0.07 })
  }

  if game.shift.bathers.any(has_just_been_upset) { heard.extend(grumble) }
  heard
}

fn has_just_been_upset(bather: Bather) -> Bool {
  before = bather.history.get(bather.history.size - 2) else return false
  bather.booking.guest.feeling(before) == :pleasant and bather.feeling() != :pleasant
}
