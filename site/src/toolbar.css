.tools { display: flex; gap: 0.4rem }

button {
  width: 2.6rem;
  height: 2.6rem;
  padding: 0;
  border: 1px solid #ffffff2e;
  border-radius: 50%;
  background: #ffffff10;
  box-shadow: none;
  color: var(--paper);
  font-size: 1.15rem;
}

button:hover { background: #ffffff2a }
button:disabled { opacity: 0.35 }
button:focus-visible { outline-color: var(--paper) }

@media (orientation: portrait) {
  .tools { flex-direction: column }
}

@media (orientation: landscape) and (max-width: 70rem) {
  .tools { gap: 0.25rem }
  button { width: 2.1rem; height: 2.1rem; min-height: 0; font-size: 1rem }
}
