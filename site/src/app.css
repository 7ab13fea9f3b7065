main {
  display: grid;
  grid-template: auto minmax(0, max-content) auto / minmax(0, 1fr);
  align-content: center;
  gap: 1rem;
  box-sizing: border-box;
  height: 100dvh;
  max-width: 100rem;
  margin: 0 auto;
  padding: 1rem 1.5rem;
}

header { display: flex; align-items: center; justify-content: space-between; gap: 1rem }
h1 { margin: 0; color: var(--paper); font-size: clamp(1.2rem, 3vw, 2.1rem) }
.stage { position: relative; min-height: 0 }
