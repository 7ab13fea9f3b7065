.ducks { display: block; width: 3.25em; height: 1em; overflow: visible }

g { fill: currentColor; opacity: 0.2 }
.is-earned { fill: var(--ink); opacity: 1 }
.is-earned .body { fill: #ffc933; stroke: #b9820c; stroke-width: 0.7 }
.is-earned .beak { fill: #f0803c }

/* Here the calendar's days are narrower than three ducks. */
@media (orientation: landscape) and (max-width: 29rem) {
  .ducks { max-width: 100% }
}
