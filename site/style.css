@import "stet/look";

@palette { color: #1f7a78; gray: warm }

:root {
  color-scheme: light;
  --font-heading: "Iowan Old Style", "Palatino Linotype", Palatino, Georgia, serif;
  --radius: 10px;

  --night: #14303a;
  --ink: #33261f;
  --paper: #fff8e9;
  --faded: #b5cbcb;
  --hot: #ee5a36;
  --cold: #3d9be0;
  --happy: #35935b;
  --brass: #e3b04b;
  --copper: #b8703f;
  --dark-copper: #7a4526;
  --slate: #26393c;
}

body {
  background: var(--night);
}

svg text {
  font-variant-numeric: tabular-nums;
}
