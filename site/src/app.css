main {
  display: grid;
  grid-template: auto minmax(0, max-content) auto / minmax(0, 1fr);
  align-content: center;
  gap: 1rem;
  box-sizing: border-box;
  height: 100dvh;
  max-width: 100rem;
  margin: 0 auto;
  padding: 1rem 1.5rem;
}

header { display: flex; align-items: center; justify-content: space-between; gap: 1rem }
h1 { margin: 0; color: var(--paper); font-size: clamp(1.2rem, 3vw, 2.1rem) }
.mode { padding: 0 0.45em; border-radius: 0.3em; background: var(--brass); color: var(--ink) }
.is-watching { grid-template-rows: auto minmax(0, max-content) auto auto }
.stage { position: relative; min-height: 0 }

@media (orientation: portrait) {
  main {
    grid-template: "header header" auto "stage side" minmax(0, 1fr) "note side" auto "button button" auto / minmax(0, 1fr) auto;
    gap: 0.5rem;
    max-width: 62dvh;
    min-width: min(100%, 23rem);
    padding: 0.5rem 0.5rem 1rem;
  }

  header { grid-area: header; display: grid; grid-template-columns: minmax(0, 1fr); gap: 0.35rem; text-align: center }

  /* The picture has the note's row too, except while a day waits for its first press. */
  .stage { grid-area: stage / stage / note }
  .stage.makes-room { grid-area: stage }

  .is-watching {
    grid-template-areas: "header header header" "sources stage side" "timeline timeline timeline" "button button button";
    grid-template-rows: auto minmax(0, 1fr) auto auto;
    grid-template-columns: auto minmax(0, 1fr) auto;
  }

  .is-watching .stage { grid-area: stage }
}

/* Here the tools are taller than a replay's picture. */
@media (orientation: portrait) and (max-height: 39.5rem) {
  .is-watching { grid-template-areas: "header header header" "sources stage side" "timeline timeline side" "button button button" }
}

@media (orientation: landscape) and (max-height: 32rem) {
  main { gap: 0.35rem; padding: 0.35rem 0.75rem 0.6rem }
  h1 { font-size: 1.1rem }
}
