@import "stet/look";

@palette { color: #1f7a78; gray: warm }

:root {
  color-scheme: light;
  --font-heading: "Iowan Old Style", "Palatino Linotype", Palatino, Georgia, serif;
  --radius: 10px;

  --night: #14303a;
  --ink: #33261f;
  --faint-ink: #75665a;
  --paper: #fff8e9;
  --ruling: #e2d5ba;
  --faded: #b5cbcb;
  --hot: #ee5a36;
  --cold: #3d9be0;
  --happy: #35935b;
  --brass: #e3b04b;
  --copper: #b8703f;
  --dark-copper: #7a4526;
  --slate: #26393c;
  --pale: #ffffff10;
  --pale-chosen: #ffffff22;
  --pale-hovered: #ffffff2a;
  --pale-edge: #ffffff2e;
}

body {
  background: var(--night);
}

svg text {
  font-variant-numeric: tabular-nums;
}

/* A button that lies on the dark background. With :where, any file's own rule outranks these. */
:where(.pale) {
  border: 1px solid var(--pale-edge);
  background: var(--pale);
  box-shadow: none;
  color: var(--paper);
}

:where(.pale:hover) { background: var(--pale-hovered) }
:where(.pale:focus-visible) { outline-color: var(--paper) }

/* A high-contrast theme picks every button's colors. It leaves alone one that's on or chosen, so
   this has to outrank each file's own colors. */
@media (forced-colors: active) {
  button:is([aria-pressed="true"], [aria-current]:not([aria-current="false"])) {
    border-color: ButtonText !important;
    outline-color: CanvasText !important;
    background: Highlight !important;
    box-shadow: none !important;
    color: HighlightText !important;
  }

  button:is(:disabled, [aria-disabled="true"]) {
    color: GrayText !important;
    opacity: 1 !important;
  }
}
