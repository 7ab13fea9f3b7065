.book {
  width: min(46rem, 100vw - 1rem);
  max-width: none;
  padding: 0;
  border: 0;
  border-left: 14px solid #8c3b2c;
  border-radius: 6px 16px 16px 6px;
  background: var(--paper);
  color: var(--ink);
}

.book.is-loose { border-left: 0; border-radius: 6px }
.is-loose .leaf { box-shadow: none }

.leaf, .arrows { margin: 0; box-shadow: inset 14px 0 14px -12px #0004 }
.leaf { position: relative; padding: 1.5rem 2rem; outline: none }
.close { position: absolute; top: 0.5rem; right: 0.5rem }

/* Nothing on a page can move the arrows, since the book keeps its height and only the leaf scrolls. */
@media screen {
  .has-arrows { display: grid; grid-template: minmax(0, 1fr) auto / minmax(0, 1fr); height: 44rem }
  .has-arrows .leaf { overflow-y: auto }
}

/* An arrow is at each end, and the numbers share the room between them. */
.arrows {
  flex-wrap: nowrap;
  justify-content: space-between;
  gap: 0;
  padding: 0.4rem max(0.5rem, 50% - 13rem);
  border-top: 1px solid var(--ruling);
  touch-action: manipulation;
}

.arrows > :global(:not(:first-child, :last-child)) { flex: 0 1 var(--control-height); min-width: 0; padding-inline: 0 }

header { display: flex; align-items: end; justify-content: space-between; gap: 1rem; padding-right: 1.5rem }
h2 { margin: 0; font: 700 2rem/1.1 var(--font-heading) }
p { margin: 0 }
.eyebrow { color: #8c3b2c; font-size: 0.75rem; font-weight: 700; letter-spacing: 0.14em; text-transform: uppercase }
.by-eye { color: var(--faint-ink); font-size: 1.1rem; font-style: italic; font-weight: 400 }
.score { font-size: 2.8rem }
.advice { margin: 0.4rem 0 0.9rem }
.unwatchable { margin-top: 0.2rem; color: var(--faint-ink); font-size: 0.85rem }
.blank { margin-top: 1rem; font: italic 1.15rem var(--font-heading) }

/* The margin keeps a warning clear of the Close button. */
.wet, .unsaved { margin: 0 var(--control-height) 0.75rem 0; padding: 0.5rem 0.75rem; border-radius: 6px }
.wet { background: #d9ebf7; color: #22355e }
.unsaved { background: #fbdccf; color: #6b2417 }

footer { display: flex; flex-wrap: wrap; align-items: center; gap: 0.75rem; margin-top: 1rem }
footer:empty { display: none }

@media (max-width: 36rem) {
  .book { border-left-width: 8px }
  .leaf { padding: 1.1rem 1rem }
  h2 { font-size: 1.5rem }
  .score { font-size: 1.8rem }
}
