.tools { display: flex; gap: 0.4rem }

button {
  width: 2.6rem;
  height: 2.6rem;
  padding: 0;
  border: 1px solid #ffffff2e;
  border-radius: 50%;
  background: #ffffff10;
  box-shadow: none;
  color: var(--paper);
  font-size: 1.15rem;
}

button:hover { background: #ffffff2a }
button:disabled { opacity: 0.35 }
button:focus-visible { outline-color: var(--paper) }

/* Two thumbs at once mustn't be taken for a pinch, which would let go of the big button. */
.pull { touch-action: none; user-select: none; -webkit-user-select: none }
.pull:enabled { background: var(--brass); color: var(--ink) }

@media (orientation: portrait) {
  .tools { flex-direction: column }
}

@media (orientation: portrait) and (max-height: 42rem) {
  .tools { gap: 0.2rem }
}

@media (orientation: landscape) and (max-width: 70rem), (orientation: portrait) and (max-height: 34rem) {
  .tools { gap: 0.25rem }
  button { width: 2.1rem; height: 2.1rem; min-height: 0; font-size: 1rem }
}
