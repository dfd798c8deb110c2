/* Lesson 3 alone. */

.two-passes { --plot-height: clamp(17rem, 100vh - 20.5rem, 32rem) }

.two-passes .beam { stroke-opacity: 0.2 }
.two-passes .sounding { stroke-width: clamp(3px, 0.4vw, 6px) }
.murk { position: absolute; inset: 66% 0 0; background: linear-gradient(transparent, #07131fd0) }
.shared { fill: white; fill-opacity: 0.1; shape-rendering: crispEdges }

.sites { display: flex; margin-bottom: 0.3rem }
.sites button { flex: auto; gap: 0.25rem; padding-inline: 0.3rem }

/* The buttons are at the top, so they stay under the pointer when the note appears below them. */
.shifter {
  display: grid;
  grid-template-columns: repeat(4, 1fr);
  gap: 0.4rem 0.3rem;
  align-content: start;
  min-height: 7rem;
  padding: 0.7rem 1.5rem 0.3rem;
  border-top: 1px solid var(--edge);
}

.shifter span { grid-column: 1 / -1; color: var(--muted-foreground) }
.shifter [role="status"] { color: var(--warning) }
.shifter button { min-width: 0; padding-inline: 0; color: var(--assumed) }

.spacing { margin-top: 0.4rem }
.spacing > span { display: flex; justify-content: space-between; font-variant-numeric: tabular-nums }

.verdict-apart, .verdict-too_narrow { --ink: var(--warning) }
.verdict-disagree { --ink: var(--destructive) }
.verdict-agree { --ink: var(--success) }
.debrief .number { white-space: nowrap }
