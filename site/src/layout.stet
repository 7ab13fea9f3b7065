// Where things are in the picture. The pipe runs across a wide window, and down a tall one.
import ./shift

// The length of one measure of water.
pub const slot_size = 24.0

pub data Point { x: F64, y: F64 }

pub data Layout {
  is_tall: Bool,
  width: F64,
  height: F64,
  // Where the pipe begins, and how far the spurs reach from it to the taps.
  mouth: Point,
  spur: F64,
  // These are SVG transforms. A card's is from its tap.
  card: Text,
  slate: Text,
  boiler: Text,
  fern: Text,
  chain: Text,
  // These are SVG paths, which end at the valve.
  cold_supply: Text,
  hot_supply: Text,
}

pub const wide = Layout {
  is_tall: false,
  width: 1200.0,
  height: 520.0,
  mouth: Point { x: 216.0, y: 76.0 },
  spur: 112.0,
  card: "translate(-150 194)",
  slate: "translate(8 94)",
  boiler: "translate(96 492) scale(1.2)",
  fern: "translate(1164 118)",
  chain: "translate(1172 212)",
  cold_supply: "M0 76H198",
  hot_supply: "M96 340V300H186V112L198 96V76",
}

pub const tall = Layout {
  is_tall: true,
  width: 600.0,
  height: 1250.0,
  mouth: Point { x: 528.0, y: 168.0 },
  spur: 56.0,
  card: "translate(-456 -20) scale(1.55)",
  slate: "translate(268 10) scale(1.33)",
  boiler: "translate(130 246) scale(1.1)",
  fern: "translate(528 1158)",
  chain: "translate(580 1150)",
  cold_supply: "M528 0V150",
  hot_supply: "M130 110V64H232V150H528",
}

// How far along the pipe the middle of a slot is.
pub fn along(slot: F64) -> F64 { (slot + 0.5) * slot_size }

// How far the pipe is turned, in degrees.
pub fn Layout.turn(self) -> Int {
  if @is_tall { 90 } else { 0 }
}

// The middle of the wheel of the tap at this slot.
pub fn Layout.tap(self, slot: Int) -> Point {
  if @is_tall {
    return Point { x: @mouth.x - @spur, y: @mouth.y + along(F64(slot)) }
  }

  Point { x: @mouth.x + along(F64(slot)), y: @mouth.y + @spur }
}

// The way out of the pipe by a spur or the drain, before the pipe is turned. The drain always
// points down.
pub fn Layout.outlet(self, slot: Int) -> Point {
  if slot != shift.drain { return Point { x: 0.0, y: @spur } }
  if @is_tall { Point { x: 44.0, y: 0.0 } } else { Point { x: 0.0, y: 44.0 } }
}

pub fn Point.translation(self) -> Text { "translate({@x} {@y})" }
