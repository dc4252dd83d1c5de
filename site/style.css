@import "stet/look";

@palette { color: #96391f; gray: warm }

:root {
  --radius: 5px;
  --font-size: 1rem;
  --font-sans: "Iowan Old Style", Palatino, Georgia, "Liberation Serif", serif;
  --font-heading: var(--font-sans);
  --ink: #3d2c1e;
  --faded: #6f5a41;
  --rule: #cdb98e;
  --paper: #f5ebd0;
  --rust: #96391f;
  --gold: #f6cf55;
  --lift: 0 6px 24px #0007;
}

/* The page is always ink on paper, even in dark mode, so these need no dark versions. */
main.light {
  --secondary: #e2d0a2;
  --muted-foreground: #5c4933;
  --primary-text: #822d15;
  --popover: var(--paper);
  --card: var(--paper);
}

body { min-height: 100dvh; background: radial-gradient(at 35% 25%, #24404a, #101c25 80%) }

/* The page narrows in a short window, so that the whole chart stays in sight. */
main {
  display: grid;
  grid-template-columns: minmax(0, 1fr);
  gap: 0.75rem;
  max-width: clamp(66rem, (100dvh - 14rem) * 2.25, 100rem);
  margin: auto;
  padding: 0.75rem 1rem 1rem;
  color: var(--paper);
  background: none;
}

main > .alert { margin: 0 }

/* A screen or a dialog opens with the focus on its title, which isn't a control and so needs no ring. */
h2[tabindex="-1"] { outline: none }

.sheet { border-radius: var(--radius); color: var(--ink); background: var(--paper); box-shadow: var(--lift) }

@media (height < 760px) and (width >= 900px) {
  html { font-size: 87.5% }
}

@media (width < 600px) {
  main { padding-inline: 0.4rem }
}
