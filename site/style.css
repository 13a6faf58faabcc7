@import "stet/look";

@palette { color: #ffc857; gray: cool }

:root {
  --font-heading: "Iowan Old Style", "Palatino Linotype", Palatino, Georgia, "Liberation Serif", serif;
  --night: #0a1622;
  --line: #22374a;
  --paper: #f1e8d2;
  --ink: #1d2f3f;
  --melody: #ffc857;
  --rhythm: #ff8a80;
  --tone: #6fe3e1;
  --unheard: #8599ab;
  --glass: rgb(9 24 39 / 0.82);
}

/* The look's grays are tinted to match the sea. */
.dark {
  --background: #0a1622;
  --card: #112233;
  --popover: #16293c;
  --muted: #16293c;
  --secondary: #16293c;
  --accent: #1d344a;
  --border: #22374a;
  --muted-foreground: #a3b4c3;
}

h2 { font-family: var(--font-heading) }
body { background: var(--night) }

/* On a phone the map is pinned to the top, and whatever is scrolled to has to stop below it. */
@media (width < 56rem) {
  :root {
    --pinned-height: 42svh;
    scroll-padding-top: var(--pinned-height);
  }
}

@media (35rem <= width < 56rem) and (orientation: landscape) {
  :root { --pinned-height: 0px }
}
