.replay { color: var(--paper) }

.timeline { display: grid; grid-template-columns: 3rem minmax(0, 1fr) 2.25rem; align-items: center }
input { width: 100%; height: 2rem; min-height: 0; margin: 0; accent-color: var(--brass); touch-action: none }

button {
  height: auto;
  min-height: 0;
  border: 1px solid #ffffff2e;
  background: #ffffff10;
  box-shadow: none;
  color: var(--paper);
  touch-action: manipulation;
}

button:enabled:hover { background: #ffffff2a }
:is(button, input):focus-visible { outline-color: var(--paper) }
.step { justify-self: end; width: 2rem; height: 2rem; padding: 0; border-radius: 50% }
.step:first-child { justify-self: start }

@media (orientation: portrait) {
  .replay { display: contents }
  .timeline { grid-area: timeline }
}
