@import "stet/look";

@palette { color: #ffc857; gray: cool }

:root {
  --font-heading: "Iowan Old Style", "Palatino Linotype", Palatino, Georgia, "Liberation Serif", serif;
}

.sea {
  position: relative;
  height: 100dvh;
}

h1 { position: relative }
