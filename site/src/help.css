.help { width: min(42rem, 100vw - 1rem); max-width: none; background: var(--paper); color: var(--ink) }

h2 { font: 700 1.8rem var(--font-heading); outline: none }
ol { display: grid; gap: 0.5rem; margin: 0 0 1rem; padding-left: 1.3rem }
li { margin: 0 }

ul {
  display: grid;
  grid-template-columns: repeat(6, 1fr);
  margin: 0;
  padding: 0.75rem 0;
  border-block: 1px solid var(--ruling);
  font-size: clamp(0.62rem, 2.8vw, 0.8rem);
  list-style: none;
}

ul li { display: grid; grid-template-columns: minmax(0, 3.8rem); justify-content: center; text-align: center }

.help :global(dl) { display: grid; grid-template-columns: 1fr 1fr; gap: 0 2rem; font-size: 0.85rem }
