// A tub with its tap and its bather. The origin is the middle of the tap's wheel.
import ./game { Game }
import ./guests { Feeling, Guest }
import ./portraits { Portrait }
import ./routine { Routine }
import ./shift { Bather }
import ./stage
import ./water { Temperature, degree }

pub view Station(bather: Bather, has_headroom: Bool) {
  live guest = bather.booking.guest
  live feeling = bather.feeling()
  live drawn = stage.game.leaving().first_where(draw => draw.slot == bather.booking.slot)
  live is_running = @drawn is not none and stage.glide < 1.0

  <g class="station {@feeling.name}" data-guest={@guest.name}>
    <BackOfTub/>
    <Surface degrees={guests.reading(bather.tub)}/>
    <Steam tub={bather.tub}/>
    <g class="body">
      <path
        class="outlined"
        d="M-124 80c0 -44 72 -44 72 0q-36 9 -72 0"
        fill={portraits.fur(@guest)}
      />
      <g transform="translate(-88 25)">
        <Portrait guest={@guest} expression={:showing(@feeling)}/>
      </g>
    </g>
    if @is_running and @drawn is some(draw) {
      <path class="stream {draw.measure.heat.name}" d="M0 26v52"/>
      <ellipse class="ripple" cy="78" rx="16" ry="5"/>
    }
    <Tap is_open={@is_running}/>
    <Arm guest={@guest} reach={reach(bather.booking.routine, stage.game, stage.time)}/>
    <FrontOfTub/>
    <g class="dial" transform="translate(-62 125)">
      <circle r="24"/>
      <text x="2" y="7">"{guests.reading(bather.tub)}°"</text>
    </g>
    if has_headroom and @feeling != :pleasant { <Outcry feeling={@feeling}/> }
  </g>
}

pub view VacantStation() {
  <Tap is_open={false}/>
  <BackOfTub/>
  <path class="seam" d="M-122 66v20M-92 63v26M-62 62v28M-32 63v26M-2 66v20"/>
  <FrontOfTub/>
  <rect class="outlined" x="-104" y="64" width="52" height="13" rx="6" fill="#fff"/>
  <rect class="outlined" x="-100" y="52" width="44" height="12" rx="6" fill="#f3c9c0"/>
}

view BackOfTub() {
  <ellipse class="shadow" cx="-62" cy="162" rx="88" ry="12"/>
  <ellipse class="outlined" cx="-62" cy="76" rx="88" ry="20" fill="#e5bd83"/>
}

// The water is lavender when it's lukewarm, and turns blue or red from there.
view Surface(degrees: Int) {
  red = ((degrees - 28) * 5).clamp(0, 100)
  blue = ((28 - degrees) * 5).clamp(0, 100)

  <ellipse
    class="surface"
    cx="-62"
    cy="76"
    rx="80"
    ry="14.5"
    fill="color-mix(in oklab, #f2512c {red}%, color-mix(in oklab, #2f8fe0 {blue}%, #cfc0ec))"
  />
}

view FrontOfTub() {
  <path class="outlined" d="M-150 76a88 20 0 0 0 176 0l-10 74a78 17 0 0 1 -156 0z" fill="#c8935a"/>
  <path class="seam" d="M-128 90l6 70M-98 95l3 70M-62 97v69M-26 95l-3 70M4 90l-6 70"/>
  <path class="hoop" d="M-147 94a85 19 0 0 0 170 0M-141 137a79 17 0 0 0 158 0"/>
}

view Tap(is_open: Bool) {
  <g class="tap" class.is-open={is_open}>
    <path class="outlined brass" d="M-9 0v20l-2 8h22l-2 -8v-20z"/>
    <circle class="outlined brass" r="12"/>
    <g class="wheel">
      <circle r="16"/>
      <path d="M-16 0h32M0 -16v32"/>
    </g>
  </g>
}

// How far the hand has gone toward the tap, from 0 to 1. It sets off a second and a half early,
// stays while the tap is open, and then drops back.
fn reach(routine: Routine, game: Game, time: F64) -> F64 {
  next = routine.opening(game.shown_beat())
  coming = if next.start < game.day.beats() { 1.0 - (F64(next.start) - time) / 6.0 } else { 0.0 }
  has_opened = next.start > routine.opening(0).start
  going = if has_opened { 1.0 - (time - F64(next.end - routine.period())) / 2.0 } else { 0.0 }
  max(coming, going).clamp(0.0, 1.0)
}

view Arm(guest: Guest, reach: F64) {
  eased = reach * reach * (3.0 - 2.0 * reach)
  (x, y) = (-34.0 + 22.0 * eased, 80.0 - 72.0 * eased)
  shape = "M-62 66Q-36 {70.0 - 14.0 * eased} {x} {y}"

  <path class="arm-outline" d={shape}/>
  <path class="arm" d={shape} stroke={portraits.fur(guest)}/>
  <circle class="outlined hand" cx={x} cy={y} r="8.5" fill={portraits.fur(guest)}/>
}

view Steam(tub: Temperature) {
  if tub >= 33 * degree {
    <g class="steam">
      for x in [-140, -46, -24] { <path d="M{x} 62q-8 -9 0 -18t0 -18"/> }
    </g>
  } else if tub < 16 * degree {
    <path class="ice" d="M-141 70l11 -3l3 10l-11 3zM-24 73l12 2l-2 10l-12 -2z"/>
  }
}

table outcry(feeling: Feeling) -> Str {
  :freezing => "F-f-freezing!"
  :chilly   => "Brr."
  :pleasant => "Ahh."
  :stuffy   => "Phew."
  :scalded  => "Yeowch!"
}

view Outcry(feeling: Feeling) {
  <g class="outcry" transform="translate(-84 -52)">
    <path class="outlined" d="M-42 -14h84a14 14 0 0 1 0 28h-10l-9 11l-2 -11h-63a14 14 0 0 1 0 -28"/>
    <text y="5">{outcry(feeling)}</text>
  </g>
}
