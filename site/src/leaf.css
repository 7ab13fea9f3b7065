.book {
  width: min(46rem, 100vw - 1rem);
  max-width: none;
  padding: 0;
  border: 0;
  border-left: 14px solid #8c3b2c;
  border-radius: 6px 16px 16px 6px;
  background: var(--paper);
  color: var(--ink);
  --binding-shadow: inset 14px 0 14px -12px #0004;
}

.leaf { position: relative; margin: 0; padding: 1.5rem 2rem; outline: none; box-shadow: var(--binding-shadow) }
.close { position: absolute; top: 0.5rem; right: 0.5rem }

h2 { margin: 0; font: 700 2rem/1.1 var(--font-heading) }
.eyebrow { margin: 0; color: #8c3b2c; font-size: 0.75rem; font-weight: 700; letter-spacing: 0.14em; text-transform: uppercase }
.advice { margin: 0.4rem 0 0.9rem }

footer { display: flex; flex-wrap: wrap; align-items: center; gap: 0.75rem; margin-top: 1rem }
footer:empty { display: none }

@media (max-width: 36rem) {
  .book { border-left-width: 8px }
  .leaf { padding: 1.1rem 1rem }
  h2 { font-size: 1.5rem }
}
