.controls {
  display: grid;
  grid-template-columns: 1fr minmax(15rem, 21rem) 1fr;
  align-items: center;
  gap: 2rem;
  min-height: 6.5rem;
  color: var(--paper);
}

h2 { margin: 0 0 0.15rem; font: 700 1.45rem var(--font-heading); color: inherit }
p { margin: 0 }
.note p { color: var(--faded); line-height: 1.35 }

.clock {
  font: 600 2.2rem/1 var(--font-heading);
  font-variant-numeric: lining-nums tabular-nums;
}

.side { display: flex; align-items: center; justify-content: space-between; gap: 1rem }

.big {
  display: grid;
  place-content: center;
  gap: 0.1rem;
  width: 100%;
  height: 5rem;
  border: 0;
  border-radius: 2.5rem;
  background: var(--brass);
  box-shadow: 0 6px 0 #946c1c;
  color: var(--ink);
  font-size: 1.4rem;
  font-weight: 700;
  line-height: 1.15;
}

.big:focus-visible { outline: 2px solid #fff8e988; outline-offset: 7px }
.count { font-size: 1.6em; line-height: 1 }
.big small { color: inherit; font-size: 0.85rem; font-weight: 400 }

/* However fast or long it's pressed, the browser doesn't zoom or select. */
.pour, .closing { touch-action: none; user-select: none; -webkit-user-select: none }

.pour {
  background: #2477bd;
  box-shadow: 0 6px 0 #17507f;
  color: #fff;
  transition: translate 60ms, box-shadow 60ms, background 60ms;
}

.pour[aria-pressed="true"] {
  translate: 0 5px;
  background: #d2421f;
  box-shadow: 0 1px 0 #8a2811, 0 0 2.5rem #ee5a3688;
}

/* Without its color, nothing else would show where the button ends. */
@media (forced-colors: active) {
  .big { border: 2px solid }
}

/* A narrower button and a smaller clock leave room for the note and the row of small buttons. */
@media (orientation: landscape) and (max-width: 70rem) {
  .controls { grid-template-columns: 1fr minmax(13rem, 17rem) auto; gap: 1rem }
  .clock { font-size: 1.5rem }
}

/* On a phone that's on its side, this row is kept low, to leave the picture the height. */
@media (orientation: landscape) and (max-height: 32rem) {
  .controls { min-height: 0; font-size: 0.75rem }
  h2 { display: none }
  .big { height: 2.9rem; font-size: 1rem }
  .big small { font-size: 0.7rem }
}

/* Beside the button, the note would get a word on each line, so it has a row of its own. A replay
   needs that row for its controls. */
@media (orientation: landscape) and (max-width: 50rem) {
  .controls { grid-template-columns: minmax(0, 1fr) auto; gap: 0.4rem 0.75rem }
  .note { grid-column: 1 / -1 }
  .note.in-replay { display: none }
  .side { gap: 0.5rem }
}

/* The small buttons leave the big one so little width that its words have to shrink. */
@media (orientation: landscape) and (max-width: 36rem) {
  .big { padding-inline: 0.25rem; font-size: 0.85rem }
  .big small { font-size: 0.6rem }
}

/* The picture needs the note's room, so the note goes when the day begins. The first screen's lies
   over the picture. */
@media (orientation: portrait) {
  .controls { display: contents }
  .side { grid-area: side; flex-direction: column; justify-content: start }
  .clock { margin-top: 0.5rem; font-size: 1.25rem }
  .big { grid-area: button; height: clamp(3.2rem, 8dvh, 4.5rem); font-size: 1.15rem }
  .big:focus-visible { outline-offset: 2px }

  .note {
    grid-area: note;
    z-index: 1;
    align-self: end;
    padding: 0.6rem 0.9rem;
    border-radius: 12px;
    background: #0d2229ee;
    pointer-events: none;
  }

  .note.day-has-begun { display: none }
  h2 { font-size: 1.15rem }
}
