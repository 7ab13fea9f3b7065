// Where things are in the picture.

// The length of one measure of water.
pub const slot_size = 24.0

pub data Point { x: F64, y: F64 }

pub data Layout {
  width: F64,
  height: F64,
  // Where the pipe begins, and how far the spurs reach from it to the taps.
  mouth: Point,
  spur: F64,
  // These are SVG transforms. A card's is from its tap.
  card: Text,
  slate: Text,
  boiler: Text,
  fern: Text,
  // These are SVG paths, which end at the valve.
  cold_supply: Text,
  hot_supply: Text,
}

pub const wide = Layout {
  width: 1200.0,
  height: 520.0,
  mouth: Point { x: 216.0, y: 76.0 },
  spur: 112.0,
  card: "translate(-150 194)",
  slate: "translate(8 94)",
  boiler: "translate(96 492) scale(1.2)",
  fern: "translate(1164 118)",
  cold_supply: "M0 76H198",
  hot_supply: "M96 340V300H186V112L198 96V76",
}

// How far along the pipe the middle of a slot is.
pub fn along(slot: F64) -> F64 { (slot + 0.5) * slot_size }

// The middle of the wheel of the tap at this slot.
pub fn Layout.tap(self, slot: Int) -> Point {
  Point { x: @mouth.x + along(F64(slot)), y: @mouth.y + @spur }
}

pub fn Point.translation(self) -> Text { "translate({@x} {@y})" }
