.tools { display: flex; gap: 0.4rem }
.tools :global(button) { width: 2.6rem; height: 2.6rem; font-size: 1.15rem }

/* Two thumbs at once mustn't be taken for a pinch, which would let go of the big button. */
.pull { touch-action: none; user-select: none; -webkit-user-select: none }
.pull:enabled { background: var(--brass); color: var(--ink) }

/* In an upright window, they stand beside the picture, which leaves it the height. */
@media (orientation: portrait) {
  .tools { flex-direction: column }
}

/* Closer together, the clock and all seven fit between the days and the big button. */
@media (orientation: portrait) and (max-height: 42rem) {
  .tools { gap: 0.2rem }
}

/* Smaller, their row leaves room for the note and the big button, and their column fits a short phone. */
@media (orientation: landscape) and (max-width: 70rem), (orientation: portrait) and (max-height: 34rem) {
  .tools { gap: 0.25rem }
  .tools :global(button) { width: 2.1rem; height: 2.1rem; min-height: 0; font-size: 1rem }
}
