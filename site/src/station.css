.outlined { stroke: var(--ink); stroke-width: 1.8; stroke-linejoin: round }
.shadow { fill: #000; fill-opacity: 0.16 }
.surface { stroke: #8a6036; stroke-width: 1.5; transition: fill 400ms }
.seam { fill: none; stroke: #8a6036; stroke-opacity: 0.55; stroke-width: 1.5 }
.hoop { fill: none; stroke: #5d4a40; stroke-width: 5 }
.brass { fill: var(--brass) }

.wheel { fill: none; stroke: #56706e; stroke-width: 4; transition: rotate 250ms, stroke 100ms }
.is-open .wheel { rotate: 135deg; stroke: var(--happy) }

.stream { stroke-width: 10; stroke-linecap: round }
.stream.hot { stroke: var(--hot) }
.stream.cold { stroke: var(--cold) }
.ripple { fill: none; stroke: #fff; stroke-width: 2; transform-box: fill-box; transform-origin: center }

.arm, .arm-outline { fill: none; stroke-linecap: round; stroke-width: 12 }
.arm-outline { stroke: var(--ink); stroke-width: 15.5; stroke-linecap: butt }

.station { --mood: var(--happy) }
.station:is(.chilly, .freezing) { --mood: #1f6fb5 }
.station:is(.stuffy, .scalded) { --mood: #cc3d1a }

text { text-anchor: middle; font-weight: 700 }
.dial circle { fill: var(--paper); stroke: var(--mood); stroke-width: 4 }
.dial text { font-size: 20px; fill: var(--ink) }
.outcry path { fill: #fff }
.outcry text { font-size: 15px; fill: var(--mood) }

.steam path { fill: none; stroke: #fff; stroke-width: 5; stroke-linecap: round; opacity: 0.7 }
.ice { fill: #eaf8ff; stroke: #fff; stroke-width: 2; stroke-linejoin: round }

@media (prefers-reduced-motion: no-preference) {
  .steam path { animation: rise 3s linear infinite }
  .steam path:nth-child(2) { animation-delay: -1s }
  .steam path:nth-child(3) { animation-delay: -2s }
  .ripple { animation: spread 500ms ease-out infinite }
  .pleasant .body { animation: bob 2s ease-in-out infinite alternate }
  .chilly .body { animation: shiver 160ms linear infinite alternate }
  .freezing .body { animation: shiver 60ms linear infinite alternate }
  .scalded .body { animation: hop 220ms ease-out infinite alternate }
}

@keyframes rise { 0% { opacity: 0; translate: 0 6px } 35% { opacity: 0.85 } 100% { opacity: 0; translate: 0 -34px } }
@keyframes spread { from { scale: 0.4 } to { scale: 1.3; opacity: 0 } }
@keyframes bob { to { translate: 0 2.5px } }
@keyframes shiver { from { translate: -1px 0 } to { translate: 1px 0 } }
@keyframes hop { to { translate: 0 -6px } }
