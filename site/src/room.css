.boiler, .fern, .chain { stroke: var(--ink); stroke-width: 1.8; stroke-linejoin: round }

.flame { transform-box: fill-box; transform-origin: bottom; scale: 0.4; transition: scale 150ms }
.is-roaring .flame { scale: 1 }

.plate { fill: var(--copper) }
.link { fill: none; stroke-width: 2.6 }
.handle { fill: var(--brass) }
.down .handle { fill: var(--happy) }
.used { opacity: 0.6 }
.used .handle { fill: #8d9696; rotate: 20deg }
