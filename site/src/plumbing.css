.casing { fill: var(--copper); stroke: var(--dark-copper); stroke-width: 2 }
.bore { fill: #2b3d4a }
.glint { stroke: #fff; stroke-opacity: 0.28; stroke-width: 3; stroke-linecap: round }
.collar { fill: none; stroke: var(--brass); stroke-width: 4 }
.spur { stroke: var(--copper); stroke-width: 20 }
.spur-bore { stroke: #5b4033; stroke-width: 11 }

.measure.hot { fill: var(--hot) }
.measure.cold { fill: var(--cold) }
.mark { fill: none; stroke: #fff; stroke-opacity: 0.85; stroke-width: 1.6; stroke-linecap: round }
.mark.faint { stroke-opacity: 0.45 }

.housing { fill: var(--brass); stroke: var(--dark-copper); stroke-width: 2 }
.lamp { fill: var(--cold); stroke: var(--dark-copper); stroke-width: 2 }
.is-hot .lamp { fill: var(--hot) }
.lever { fill: none; stroke: #fff; stroke-width: 3; stroke-linecap: round; stroke-linejoin: round }
