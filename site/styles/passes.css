/* What lessons 3 and 4 share: the passes' colors, the chart of their gaps, and the words on them. */
.left-pass { --ink: #ffd24d }
.right-pass { --ink: #6ff0ff }
.middle-pass { --ink: #c08cff }

.gap-chart { min-height: 7rem; border-top: 1px solid var(--edge); background: var(--night) }
.tolerance { fill: var(--success); fill-opacity: 0.2 }
.gap, .widest-gap { stroke: var(--success); stroke-width: 2 }
.gap-chart .too-wide { stroke: var(--destructive) }
.gap-label { position: absolute; left: 0.5rem; color: var(--ink) }
.gap-label.top { top: 0.25rem }
.gap-label.bottom { bottom: 0.25rem }
.gap-label.band { inset: 0.25rem 0.5rem auto auto; color: var(--success) }

.verdict {
  min-height: 6rem;
  padding: 0.7rem 0.9rem;
  border: 1px solid var(--edge);
  border-left: 4px solid var(--ink);
  border-radius: 0.5rem;
  background: var(--panel);
  font-variant-numeric: tabular-nums;
}

.verdict h3 { color: var(--ink); font-size: 1.1rem }

.practice { color: var(--warning) }
.debrief { display: grid; gap: 0.5rem }
