/* Nothing on a page can move the arrows, since the book keeps its height and only the leaf scrolls. */
@media screen {
  .has-arrows { display: grid; grid-template: minmax(0, 1fr) auto / minmax(0, 1fr); height: 44rem }
  .has-arrows :global(.leaf) { overflow-y: auto }
}

/* An arrow is at each end, and the numbers share the room between them. */
.arrows {
  flex-wrap: nowrap;
  justify-content: space-between;
  gap: 0;
  margin: 0;
  padding: 0.4rem max(0.5rem, 50% - 13rem);
  border-top: 1px solid var(--ruling);
  box-shadow: var(--binding-shadow);
  touch-action: manipulation;
}

.arrows > :global(:not(:first-child, :last-child)) { flex: 0 1 var(--control-height); min-width: 0; padding-inline: 0 }

header { display: flex; align-items: end; justify-content: space-between; gap: 1rem; padding-right: 1.5rem }
.by-eye { color: var(--faint-ink); font-size: 1.1rem; font-style: italic; font-weight: 400 }
.score { font-size: 2.8rem }
.unwatchable { margin: 0.2rem 0 0; color: var(--faint-ink); font-size: 0.85rem }
.blank { margin: 1rem 0 0; font: italic 1.15rem var(--font-heading) }

@media (max-width: 36rem) {
  .score { font-size: 1.8rem }
}
