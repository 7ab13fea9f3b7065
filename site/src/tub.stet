// A tub is always full to the brim. Each measure that's poured in mixes with all of it, and then
// one measure of the mixture spills over.
import ./water { Heat, Temperature, degree }

// How many measures a tub holds.
pub const volume = 24

pub const room_temperature = 22 * degree

// In each beat, a tub closes one part in this many of the gap between it and the room.
const cooling_beats = 600

// The temperature of a tub once a measure has been mixed in.
pub fn mixed(tub: Temperature, heat: Heat) -> Temperature {
  // Mixing makes no warmth, and loses only what's rounded off.
  spec warmth = tub * volume + heat.temperature
  claim warmth - volume <= result * (volume + 1) <= warmth

  // Hot water never chills a bather, and cold water never warms one.
  claim if heat == :hot { result >= tub } else { result <= tub }

  (tub * volume + heat.temperature) / (volume + 1)
}

// The temperature of a tub after it has stood for a beat.
pub fn settled(tub: Temperature) -> Temperature {
  claim min(tub, room_temperature) <= result <= max(tub, room_temperature)

  // It closes a six-hundredth of its gap to 22 degrees, rounded down.
  spec gap = (tub - 22 * degree).abs()
  spec drift = (result - tub).abs()
  claim drift * 600 <= gap < (drift + 1) * 600

  // No tub stays warm or cool for free, and none changes faster than a player could notice.
  claim if gap >= degree { drift > 0 }
  claim drift < degree / 10

  tub + (room_temperature - tub) / cooling_beats
}
