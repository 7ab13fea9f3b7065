// The guests' heads. Each is about 64 across, with the origin between the cheeks.
import ./guests { Feeling, Guest }

pub table fur(guest: Guest) -> Literal {
  :capybara => "#a9744a"
  :penguin  => "#36465a"
  :frog     => "#79b851"
  :monkey   => "#cdbfa8"
  :walrus   => "#a08da8"
  :cat      => "#f7b45e"
}

// The right eye's position. The left one mirrors it.
table eye(guest: Guest) -> (Int, Int) {
  :frog     => (17, -17)
  :capybara => (16, -9)
  :walrus   => (14, -10)
  else      => (12, -4)
}

// A guest is dizzy after a day of both heat and cold.
pub type Expression = showing(Feeling) | dizzy

pub view Portrait(guest: Guest, expression: Expression = Expression.showing(:pleasant)) {
  <g class="portrait" fill={fur(guest)}>
    match guest {
      :capybara => <Capybara/>
      :penguin => <Penguin/>
      :frog => <Frog/>
      :monkey => <Monkey/>
      :walrus => <Walrus/>
      :cat => <Cat/>
    }
    match expression {
      :showing(feeling) => <Features guest={guest} feeling={feeling}/>
      :dizzy => <Dizziness guest={guest}/>
    }
  </g>
}

// A portrait that stands by itself, outside the scene.
pub view Cameo(guest: Guest, expression: Expression = Expression.showing(:pleasant)) {
  <svg class="cameo" viewBox="-46 -54 92 96" aria-hidden="true">
    <Portrait guest={guest} expression={expression}/>
  </svg>
}

view Features(guest: Guest, feeling: Feeling) {
  (x, y) = eye(guest)

  for side in [-1, 1] {
    <g transform="scale({side} 1)">
      <ellipse class="cheek {feeling.name}" cx="22" cy="7" rx="6" ry="4"/>
      <path class="line" transform="translate({x} {y})" d={eye_shape(feeling)}/>
    </g>
  }
  if guest is not :penguin | :walrus { <path class="line" d={mouth_shape(feeling)}/> }
  if feeling.is_too_hot() { <path fill="#a5dcff" d="M31 -27q8 11 0 13q-8 -2 0 -13"/> }
}

// One cheek is frozen and the other flushed, and the eyes spin.
view Dizziness(guest: Guest) {
  (x, y) = eye(guest)

  <g class="dizzy">
    <ellipse class="cheek frozen" cx="-22" cy="8" rx="7" ry="5"/>
    <ellipse class="cheek flushed" cx="22" cy="8" rx="7" ry="5"/>
    for side in [-1, 1] {
      <path
        class="spiral"
        d="M{side * x} {y}a1.5 1.5 0 0 1 3 0a3.2 3.2 0 0 1 -6.4 0a4.9 4.9 0 0 1 9.8 0a6.5 6.5 0 0 1 -6.5 6.5"
      />
    }
    if guest is not :penguin | :walrus { <path class="line" d="M-9 20q4.5 -7 9 -1t9 -1"/> }
  </g>
}

table eye_shape(feeling: Feeling) -> Str {
  :pleasant             => "M-5 1q5 -7 10 0"
  :chilly or :stuffy    => "M-1.3 0a1.3 2 0 1 0 0 -0.1M-4 -9l9 3"
  :freezing or :scalded => "M5 -5l-9 4.5 9 4.5"
}

table mouth_shape(feeling: Feeling) -> Str {
  :pleasant          => "M-7 16q7 7 14 0"
  :chilly or :stuffy => "M-6 20q6 -5 12 0"
  :freezing          => "M-9 20l3 -4 3 4 3 -4 3 4 3 -4 3 4"
  :scalded           => "M-5 19a5 5.5 0 1 0 0 -0.1"
}

view Capybara() {
  <circle cx="-22" cy="-25" r="7" fill="#7d5232"/>
  <circle cx="22" cy="-25" r="7" fill="#7d5232"/>
  <rect x="-30" y="-27" width="60" height="60" rx="24"/>
  <rect x="-16" y="-3" width="32" height="33" rx="14" fill="#8c5c38" stroke="none"/>
  <path class="line" d="M-7 4l2 3M7 4l-2 3"/>
  <circle cy="-35" r="10" fill="#ffc12e"/>
  <path d="M0 -44q4 -9 13 -6q-4 9 -13 6" fill="#4f9a4a"/>
}

view Penguin() {
  <circle cy="1" r="32"/>
  <path
    d="M0 -9c-8 -17 -27 -9 -27 12q2 25 27 27q25 -2 27 -27c0 -21 -19 -29 -27 -12"
    fill="#fff"
    stroke="none"
  />
  <path d="M-9 8q9 -7 18 0l-9 11z" fill="#f59a2f"/>
  <path d="M-38 -21q14 -5 20 -18q18 -18 36 0q6 13 20 18q-38 -9 -76 0" fill="#22408a"/>
  <circle cy="-35" r="5" fill="#ffc12e"/>
}

view Frog() {
  <path d="M-30 -9a14 14 0 1 1 26 -9h8a14 14 0 1 1 26 9c14 20 0 41 -30 41s-44 -21 -30 -41"/>
  <circle cx="-17" cy="-18" r="9.5" fill="#f3fadc" stroke="none"/>
  <circle cx="17" cy="-18" r="9.5" fill="#f3fadc" stroke="none"/>
  <path class="line" d="M-4 5v0.5M4 5v0.5"/>
}

view Monkey() {
  <circle cx="-32" cy="1" r="8" fill="#f29486"/>
  <circle cx="32" cy="1" r="8" fill="#f29486"/>
  <circle cy="1" r="32"/>
  <path
    d="M0 -14c-12 -12 -32 0 -21 18c-1 15 8 24 21 24s22 -9 21 -24c11 -18 -9 -30 -21 -18"
    fill="#f29486"
    stroke="none"
  />
  <path class="wire" d="M-3 -4a9 9 0 1 0 0 0.1h6a9 9 0 1 0 0 -0.1M-2 9h0.5M2 9h0.5"/>
  <rect x="-20" y="-41" width="40" height="15" rx="6" fill="#fff"/>
  <path d="M-11 -40v13M11 -40v13" stroke="#d8574a" stroke-width="3"/>
}

view Walrus() {
  <path d="M-34 12c0 -54 68 -54 68 0c0 28 -68 28 -68 0"/>
  <path d="M-15 15q-1 17 5 27q4 -12 4 -27M15 15q1 17 -5 27q-4 -12 -4 -27" fill="#fffbe9"/>
  <path d="M0 3c-24 -8 -28 20 -11 19q8 0 11 -6q3 6 11 6c17 1 13 -27 -11 -19" fill="#e3d5dd"/>
  <ellipse cy="3" rx="6" ry="4" fill="#4a3a4c"/>
  <path class="wire" d="M23 -10a9 9 0 1 0 0 0.1q8 8 6 22"/>
  <path d="M-21 -25v-4h7v-20h28v20h7v4z" fill="#3b3440"/>
  <path d="M-13 -32h26" stroke="#c24b6b" stroke-width="5"/>
}

view Cat() {
  <path d="M-31 -4l-1 -34l21 13q11 -3 22 0l21 -13l-1 34c9 48 -71 48 -62 0"/>
  <path d="M-27 -29l10 7l-9 7zM27 -29l-10 7l9 7z" fill="#f58f98" stroke="none"/>
  <ellipse cy="15" rx="16" ry="13" fill="#fff4df" stroke="none"/>
  <path d="M-4 6h8l-4 5z" fill="#e56b7b" stroke="none"/>
  <path class="wire" d="M-22 12l-17 -2M-22 17l-16 4M22 12l17 -2M22 17l16 4"/>
  <path d="M-11 -26l-2 -14l7 5l6 -10l6 10l7 -5l-2 14z" fill="#c7a4f0"/>
}
