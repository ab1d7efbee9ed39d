@import "stet/look";

@palette { color: #f4a259; gray: cool }

:root {
  --font-heading: "Iowan Old Style", Palatino, Georgia, serif;
  --quiet: #a3b3c6;
  --track: #243142;
}

body { background: #0c131d }

/* A finger can't scroll on the picture, so it never fills the window. */
main {
  --least-picture: min(clamp(20rem, 62svh, 112vw), 100svh - 3.5rem);

  display: grid;
  grid-template: minmax(var(--least-picture), 1fr) auto / minmax(0, 1fr);
  min-height: 100dvh;
}

.tone-bright { color: #ffe3a1 }
.tone-dull { color: #d99a6c }
.tone-soft { color: #86cdf2 }
