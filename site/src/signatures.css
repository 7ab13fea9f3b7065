ul { margin: 0; padding: 0; border-top: 1px solid var(--ruling); list-style: none }

li {
  display: grid;
  grid-template-columns: 3.8rem 1fr 11.5rem;
  align-items: center;
  gap: 0.4rem 1rem;
  margin: 0;
  padding: 0.5rem 0;
  border-bottom: 1px solid var(--ruling);
}

blockquote { margin: 0; padding: 0; border: 0; color: #22355e; font: italic 1.2rem/1.25 var(--font-heading) }
.signed, .ledger { margin: 0.2rem 0 0; color: var(--faint-ink); font-size: 0.85rem }
.ledger { margin-top: 0.75rem }

@media (max-width: 36rem) {
  li { grid-template-columns: 2.6rem 1fr 5.8rem; gap: 0.6rem }
  blockquote { font-size: 1rem }
  .signed, .ledger { font-size: 0.75rem }
}
