.boiler, .fern { stroke: var(--ink); stroke-width: 1.8; stroke-linejoin: round }

.flame { transform-box: fill-box; transform-origin: bottom; scale: 0.4; transition: scale 150ms }
.is-roaring .flame { scale: 1 }
