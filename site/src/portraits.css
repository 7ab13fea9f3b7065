.portrait { stroke: var(--ink); stroke-width: 1.8; stroke-linejoin: round; stroke-linecap: round }
.line { fill: none; stroke-width: 2.6 }
.spiral { fill: none; stroke-width: 1.7 }
.wire { fill: none; stroke-width: 1.3 }

.cheek { fill: #ff8f8f; fill-opacity: 0.4; stroke: none }
.cheek:is(.stuffy, .scalded, .flushed) { fill: #ff3b24; fill-opacity: 0.8 }
.cheek:is(.chilly, .freezing, .frozen) { fill: #6dc0ff; fill-opacity: 0.9 }

.cameo { display: block; width: 100% }
