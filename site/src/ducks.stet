// Rubber ducks, which are the bathhouse's stars.
import ./opinion { Ducks }

pub view DuckRow(count: Ducks) {
  <svg class="ducks" viewBox="0 0 78 24" role="img" aria-label="{count} of 3 ducks">
    for i in 0..3 {
      <g class.is-earned={i < count} transform="translate({27 * i} 0)">
        <path class="beak" d="M18 6.5l5.5 1.5-5.5 2.5z"/>
        <path class="body" d="M1 10q4 4 10 2a5.3 5.3 0 1 1 7 0q3 2 2 5.5t-9 3.5-10-11z"/>
        if i < count { <circle cx="16" cy="6.8" r="1"/> }
      </g>
    }
  </svg>
}
