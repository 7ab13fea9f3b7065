nav { display: flex; gap: 0.35rem }

button {
  position: relative;
  display: grid;
  flex: 1;
  justify-items: center;
  gap: 0.2rem;
  height: auto;
  min-width: 0;
  padding: 0.45rem 0.7rem;
  border-color: transparent;
  font-size: 0.9rem;
  line-height: 1;
}

button[aria-current="step"] { border-color: var(--brass); background: var(--pale-chosen) }

.is-mastered::after {
  content: "★";
  position: absolute;
  top: -0.45rem;
  right: -0.25rem;
  width: 1.1rem;
  border-radius: 50%;
  background: var(--brass);
  color: var(--ink);
  font-size: 0.7rem;
  line-height: 1.1rem;
}

@media (orientation: portrait), (max-height: 32rem), (max-width: 50rem) {
  nav { gap: 0.2rem }
  button { gap: 0.15rem; padding: 0.3rem 0.2rem; font-size: 0.72rem }
}

/* A day that stuck out of the window would scroll the page, and the note with it. */
@media (orientation: landscape) and (max-width: 29rem) {
  nav { min-width: 0 }
  button { grid-template-columns: minmax(0, 1fr) }
}
