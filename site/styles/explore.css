/* Lesson 1 alone. */

.pickable { cursor: pointer }
.followed path { stroke: var(--ink); stroke-width: 2 }
.followed .assumed { stroke-dasharray: 5 6 }
.followed .ring { stroke: var(--assumed); stroke-opacity: 0.35; stroke-width: 20 }

.choice { display: grid; gap: 0.3rem }
.choice > span { color: var(--muted-foreground); font-size: 0.8rem }
.choice .segmented { display: grid; grid-auto-flow: column; grid-auto-columns: 1fr }
.seasons { display: grid; grid-template-columns: 1fr 1fr; gap: 0.4rem }
.seasons [aria-pressed="true"] { box-shadow: inset 0 0 0 1.5px var(--real) }

.below { grid-area: below; display: grid; gap: 0.9rem; min-width: 0 }

.follower {
  display: grid;
  grid-template-columns: clamp(11.5rem, 26% - 1.5rem, 17.5rem) 1fr;
  gap: 0.4rem 1.5rem;
  align-items: center;
  min-height: 3.5rem;
  font-variant-numeric: tabular-nums;
}

.follower b { color: var(--ink) }

.beam-log { display: grid; grid-template-columns: minmax(0, 1fr); gap: 0.6rem }
.beam-log > button { justify-self: start }
.beam-log tr, .beam-log th { --row-background: var(--night); background: var(--night) }
.beam-log .outcome { white-space: normal }
