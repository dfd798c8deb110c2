/* The colors, and the frame around the lessons. */
:root {
  --font-heading: "Iowan Old Style", "Palatino Linotype", Palatino, Georgia, "Liberation Serif", serif;
  --night: #07131f;
  --panel: #0e2032;
  --edge: #22405a;
  --real: #e6f8ff;
  --assumed: #ffd24d;
  --lost: #ffadbb;
  --sand: #c9ae82;
}

/* The look's own surfaces take on the color of the sea at night. */
main.dark {
  --background: var(--night);
  --card: var(--panel);
  --popover: var(--panel);
  --muted: #12283d;
  --secondary: #18334c;
  --accent: #21425f;
  --border: var(--edge);
  --muted-foreground: #a3b6c7;
}

:root, body { background: var(--night) }

main {
  display: grid;
  gap: 1rem;
  max-width: 100rem;
  margin: 0 auto;
  padding: 1rem 1.5rem 3rem;
  background: none;
}

main > header {
  display: flex;
  flex-wrap: wrap;
  gap: 0.75rem 2rem;
  align-items: center;
  justify-content: space-between;
}

h1, h2 { font-family: var(--font-heading) }
h1 { font-size: 1.9rem; line-height: 1.1 }
h2, h3, p { margin: 0 }

/* These only take the focus so that a screen reader goes on from the right place. */
:is(h2, .debrief, .overlaps):focus { outline: none }

.cover { position: fixed; z-index: 100; aspect-ratio: 1; translate: -50% -50%; border-radius: 50% }

.step {
  display: inline-grid;
  place-items: center;
  width: 1.4rem;
  height: 1.4rem;
  border-radius: 50%;
  background: var(--secondary);
  font-size: 0.8rem;
}

[aria-selected="true"] > .step { background: var(--assumed); color: var(--night) }

.primer {
  display: grid;
  grid-template-columns: repeat(3, 1fr);
  gap: 1.5rem 2.5rem;
  margin-top: 1rem;
  padding-top: 1.75rem;
  border-top: 1px solid var(--edge);
  color: #bccbd8;
  line-height: 1.55;
}

.primer h2 { margin-bottom: 0.4rem; color: var(--foreground); font-size: 1.25rem }
.primer b { color: var(--assumed) }
.small-print { grid-column: 1 / -1; color: var(--muted-foreground); font-size: 0.8rem }
