.board { fill: #3c585b; stroke: #8a6036; stroke-width: 3 }
.nobody { fill: #fff; fill-opacity: 0.45 }
.gate { fill: #fff; fill-opacity: 0.16; stroke: #ffe08a; stroke-width: 3; stroke-linejoin: round }

text { fill: #f3f1e4 }
.title { font: italic 16px var(--font-heading); text-anchor: middle }
.lesson text { fill: #ffe9ad; font-size: 13.5px; text-anchor: middle }
.degrees { font-size: 16px; font-weight: 700; text-anchor: end }

.highlight { fill: #fff; fill-opacity: 0.12; stroke: #ffe08a; stroke-width: 2; opacity: 0; transition: opacity 200ms }
.is-next .highlight { opacity: 1 }
.gauge { transition: opacity 400ms }
.is-served { opacity: 0.4 }

.too-cold { fill: var(--cold) }
.too-hot { fill: var(--hot) }
.band { fill: #6fd08f }
.needle { fill: #fff; stroke: var(--slate); stroke-width: 1.5; transition: translate 150ms }
