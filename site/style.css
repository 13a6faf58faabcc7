@import "stet/look";

@palette { color: #ffc857; gray: cool }

:root {
  --font-heading: "Iowan Old Style", "Palatino Linotype", Palatino, Georgia, "Liberation Serif", serif;
  --night: #0a1622;
  --line: #22374a;
  --paper: #f1e8d2;
  --ink: #1d2f3f;
  --melody: #ffc857;
}

body { background: var(--night) }
