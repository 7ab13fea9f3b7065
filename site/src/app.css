main {
  display: grid;
  grid-template: auto minmax(0, max-content) auto / minmax(0, 1fr);
  align-content: center;
  gap: 1rem;
  box-sizing: border-box;
  height: 100dvh;
  max-width: 100rem;
  margin: 0 auto;
  padding: 1rem 1.5rem;
}

h1 { margin: 0; color: var(--paper) }
.stage { position: relative; min-height: 0 }
