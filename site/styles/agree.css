.two-passes { --plot-height: clamp(17rem, 100vh - 20.5rem, 32rem) }
.left-pass { --ink: #ffd24d }
.right-pass { --ink: #6ff0ff }

.two-passes .beam { stroke-opacity: 0.2 }
.two-passes .sounding { stroke-width: clamp(3px, 0.4vw, 6px) }
.murk { position: absolute; inset: 66% 0 0; background: linear-gradient(transparent, #07131fd0) }
.shared { fill: white; fill-opacity: 0.1; shape-rendering: crispEdges }

.sites { display: flex; margin-bottom: 0.3rem }
.sites button { flex: auto; gap: 0.25rem; padding-inline: 0.3rem }

.shifter, .gap-chart { min-height: 7rem; border-top: 1px solid var(--edge) }

/* The buttons are at the top, so they stay under the pointer when the note appears below them. */
.shifter { display: grid; grid-template-columns: repeat(4, 1fr); gap: 0.4rem 0.3rem; align-content: start; padding: 0.7rem 1.5rem 0.3rem }
.shifter span { grid-column: 1 / -1; color: var(--muted-foreground) }
.shifter [role="status"] { color: var(--warning) }
.shifter button { min-width: 0; padding-inline: 0; color: var(--assumed) }

.gap-chart { background: var(--night) }
.tolerance { fill: var(--success); fill-opacity: 0.2 }
.gap, .widest-gap { stroke: var(--success); stroke-width: 2 }
.gap-chart .too-wide { stroke: var(--destructive) }
.gap-label { position: absolute; left: 0.5rem; color: var(--ink) }
.gap-label.top { top: 0.25rem }
.gap-label.bottom { bottom: 0.25rem }
.gap-label.band { inset: 0.25rem 0.5rem auto auto; color: var(--success) }

.spacing { margin-top: 0.4rem }
.spacing > span { display: flex; justify-content: space-between; font-variant-numeric: tabular-nums }

.verdict {
  min-height: 6rem;
  padding: 0.7rem 0.9rem;
  border: 1px solid var(--edge);
  border-left: 4px solid var(--ink);
  border-radius: 0.5rem;
  background: var(--panel);
  font-variant-numeric: tabular-nums;
}

.verdict h3 { color: var(--ink); font-size: 1.1rem }
.verdict-apart, .verdict-too_narrow { --ink: var(--warning) }
.verdict-disagree { --ink: var(--destructive) }
.verdict-agree { --ink: var(--success) }
.practice { color: var(--warning) }
.debrief { display: grid; gap: 0.5rem }
.debrief .number { white-space: nowrap }
