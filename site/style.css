@import "stet/look";

@palette { color: #ffc857; gray: cool }

:root {
  --font-heading: "Iowan Old Style", "Palatino Linotype", Palatino, Georgia, "Liberation Serif", serif;
  --night: #0a1622;
  --line: #22374a;
  --paper: #f1e8d2;
  --ink: #1d2f3f;
  --melody: #ffc857;
  --rhythm: #ff8a80;
  --tone: #6fe3e1;
  --unheard: #8599ab;
  --halo: 0 0 3px #08192a, 0 0 8px #08192a, 0 0 16px #08192a;
}

body { background: var(--night) }
