.replay { display: grid; grid-template-columns: minmax(0, 2fr) minmax(0, 3fr); align-items: center; gap: 1rem; color: var(--paper) }

.timeline { display: grid; grid-template-columns: 3rem minmax(0, 1fr) 2.25rem; align-items: center }
input { width: 100%; height: 2.25rem; min-height: 0; margin: 0; --ring: var(--brass); touch-action: none }
input:focus-visible { outline-color: var(--paper) }

button { height: auto; min-height: 0; touch-action: manipulation }
.step { justify-self: end; width: 2rem; height: 2rem }
.step:first-child { justify-self: start }

/* The margin is half of the slider's thumb, which lines the two up. */
.lane { width: calc(100% - 16px); height: 0.75rem; margin: 1px 8px; overflow: visible; background: #ffffff14 }
.lane-name { grid-column: 1; color: var(--faded); font-size: 0.75rem; line-height: 1 }
.hot { fill: var(--hot) }
.cold { fill: var(--cold) }
.cursor { stroke: var(--paper); stroke-width: 2; stroke-linecap: square; vector-effect: non-scaling-stroke }

.sources { display: grid; grid-template-columns: repeat(auto-fill, minmax(8.5rem, 1fr)); gap: 0.3rem }
.heading { grid-column: 1 / -1; margin: 0; color: var(--faded); font-size: 0.75rem; line-height: 1.2 }

.source {
  display: grid;
  align-content: center;
  justify-content: start;
  gap: 0;
  padding: 0.3rem 0.4rem;
  border-left-width: 4px;
  font-size: 0.8rem;
  font-weight: 400;
  line-height: 1.2;
  text-align: left;
  white-space: normal;
}

.source:enabled span { text-decoration: underline; text-decoration-color: #fff6; text-underline-offset: 2px }
.source:focus-visible { outline-offset: -2px }
.source:disabled { background: none; color: var(--faded); opacity: 1 }
.is-hot { border-left-color: var(--hot) }
.is-cold { border-left-color: var(--cold) }

@media (orientation: portrait), (max-height: 32rem) {
  .source { font-size: 0.7rem }
  .lane { height: 0.55rem }
  .lane-name { font-size: 0.65rem }
}

@media (orientation: landscape) and (max-height: 32rem) {
  .replay { grid-template-columns: 1fr 1fr; gap: 0.5rem }
  .sources { grid-template-columns: repeat(3, 1fr) }
  .heading { display: none }
  .source { min-height: 3rem; padding-block: 0 }
}

/* The picture is narrow here, which leaves room for the sources beside it. */
@media (orientation: portrait) {
  .replay { display: contents }
  .sources { grid-area: sources; grid-template-columns: 5.6rem; align-content: safe center; overflow: hidden auto }
  .source { min-height: 3.1rem }
  .timeline { grid-area: timeline }
}
