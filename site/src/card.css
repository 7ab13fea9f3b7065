.paper { fill: var(--paper); stroke: var(--ink); stroke-width: 1.5 }
.rule { stroke: var(--ruling) }

text { fill: var(--ink); font-size: 15px }
.name { font: 700 17px var(--font-heading) }
.comfort { font-size: 18px; font-weight: 700; text-anchor: end }
.caption { font-size: 13px; text-anchor: end; fill: var(--faint-ink) }

/* On a small upright phone, these come to just over 10 pixels, and only just fit. */
@media (orientation: portrait) {
  text, .caption { font-size: 17px; letter-spacing: -0.3px }
}

.track { fill: #ebe0c8 }
.opening { fill: #56706e }
.opening.is-now { fill: var(--happy) }
.is-open .status { fill: #22703f; font-weight: 700 }
.now { stroke: var(--ink); stroke-width: 2.5; stroke-linecap: round }
