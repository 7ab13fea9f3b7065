.figure { display: grid; grid-template-columns: 2em minmax(0, 1fr); gap: 0.2em; color: var(--faint-ink); font-size: 0.7rem; line-height: 1 }
.scale { position: relative }
.times { grid-column: 2; display: flex; justify-content: space-between }

/* Each label is level with its end of the band, unless the band is too thin for both. */
.band-ends {
  position: absolute;
  right: 0;
  display: grid;
  align-content: space-between;
  justify-items: end;
  min-height: 2em;
  color: #22703f;
  translate: 0 -50%;
}

.chart { width: 100%; height: 3.2rem; border-radius: 6px; background: #d9ebf7 }
.hot { fill: #fbdccf }
.band { fill: #b4e2bf }
polyline { fill: none; stroke: var(--ink); stroke-width: 1.6; stroke-linejoin: round; vector-effect: non-scaling-stroke }
