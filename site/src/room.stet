// The scenery: the walls, the boiler, the fern and its chain.
import ./game { ChainLook }
import ./layout { Layout }
import ./play
import ./stage
import ./week

pub view Room(plan: Layout) {
  <defs>
    <pattern id="tiles" width="32" height="32" patternUnits="userSpaceOnUse">
      <path d="M0 0.5h32M0.5 0v32" stroke="#fff" stroke-opacity="0.4"/>
    </pattern>
  </defs>
  <rect width={plan.width} height={plan.height} fill="#bfdfdc"/>
  if not plan.is_tall { <Mural/> }
  <rect width={plan.width} height={plan.height} fill="url(#tiles)"/>
  if plan.is_tall { <Shelves plan={plan}/> } else { <Floor width={plan.width}/> }
}

// In a tall room, the boiler and each tub have a shelf of their own.
view Shelves(plan: Layout) {
  <rect x="40" y="244" width="180" height="14" rx="4" fill="#8b6647"/>
  for slot in week.taps {
    <rect
      x="296"
      y={plan.tap(slot).y + 156.0}
      width={plan.mouth.x - 296.0}
      height="14"
      rx="4"
      fill="#8b6647"
    />
  }
}

// Every old bathhouse has a mountain on its wall.
view Mural() {
  <circle cx="1040" cy="168" r="52" fill="#f3dfb9"/>
  <path d="M330 290q230 -40 350 -170h80q120 130 350 170z" fill="#a0c6cf"/>
  <path d="M680 120h80l42 40l-34 -6l-18 22l-28 -22l-30 20l-16 -20l-38 6z" fill="#e9f3f1"/>
  <path d="M0 250q120 -70 300 -20t330 14t300 -6t270 -20v120h-1200z" fill="#98c4b4"/>
}

view Floor(width: F64) {
  <rect y="280" width={width} height="44" fill="#4f9590"/>
  <rect y="280" width={width} height="44" fill="url(#tiles)" opacity="0.5"/>
  <rect y="322" width={width} height="400" fill="#8b6647"/>
  for y in [322, 346, 376, 412, 454, 502] {
    <path d="M0 {y}h{width}" stroke="#6f4f36" stroke-width="2"/>
  }
}

// The origin is at the middle of the boiler's foot.
pub view Boiler() {
  <g class="boiler" class.is-roaring={play.is_pouring_hot}>
    <path d="M-40 -14l-6 14h16l4 -14M40 -14l6 14h-16l-4 -14" fill="#4a403b"/>
    <path d="M-52 -14v-96c0 -40 104 -40 104 0v96z" fill="#c47a45"/>
    <path d="M-52 -106h104v9h-104zM-54 -22h108v10h-108z" fill="#e3b04b"/>
    <path d="M-25 -30v-28c0 -32 50 -32 50 0v28z" fill="#2c211d"/>
    <g class="flame" stroke="none">
      <path
        d="M0 -31c-26 0 -20 -22 -12 -30q2 8 6 8q-2 -14 8 -24c0 16 17 18 17 32q0 14 -19 14"
        fill="#f2682f"
      />
      <path d="M0 -31c-14 0 -8 -15 1 -23c2 9 14 23 -1 23" fill="#ffd04a"/>
    </g>
  </g>
}

// The fern hangs from the end of the drain, which is at the origin.
pub view Fern() {
  <g class="fern">
    <path d="M-8 0l-9 52M8 0l9 52" stroke-width="1"/>
    for angle in [-42, -21, 0, 21, 42] {
      <path
        d="M0 0q-11 -22 0 -42q11 20 0 42"
        transform="translate(0 56) rotate({angle})"
        fill={if angle % 2 == 0 { "#4f9a4a" } else { "#7dbb58" }}
      />
    }
    <path d="M-18 52h36l-5 24h-26z" fill="#cf6f4b"/>
  </g>
}

table links_showing(look: ChainLook) -> Int {
  :ready => 3
  :down  => 7
  :used  => 1
}

// The chain runs out of a plate on the wall, which is at the origin.
pub view Chain() {
  live look = stage.game.chain_look()

  <g class="chain {@look.name}" role="img" aria-label="The fern's chain is {@look.name}">
    <circle class="plate" r="7"/>
    for link in 0..links_showing(@look) {
      <ellipse class="link" cy={6 + 9 * link} rx={if link % 2 == 0 { 4 } else { 1 }} ry="6"/>
    }
    <g transform="translate(0 {9 * links_showing(@look)})">
      <path class="handle" d="M-3 0h6l8 16q0 9 -11 9t-11 -9z"/>
    </g>
  </g>
}
