/* A lesson has its stage on the left, and its words and controls on the right. */
.lesson {
  display: grid;
  grid-template:
    "stage brief" auto
    "stage controls" auto
    "below controls" 1fr
    / minmax(0, 1fr) 20.5rem;
  gap: 0.9rem 1.5rem;
  align-items: start;
}

.stage { grid-area: stage }
.brief { grid-area: brief; display: grid; gap: 0.4rem }
.brief h2 { font-size: 1.5rem }
.brief p { color: #bccbd8 }
.brief b { color: var(--foreground) }
.controls { grid-area: controls; display: grid; gap: 0.9rem }

.shape {
  display: grid;
  grid-template-columns: 3.75rem 1fr;
  gap: 0.8rem;
  align-items: center;
  min-height: 6rem;
  padding: 0.6rem 0.8rem;
  border: 1px solid var(--edge);
  border-radius: 0.75rem;
  background: var(--panel);
}

.shape h3 { color: var(--assumed); font-size: 1.1rem }

.face circle { fill: var(--assumed) }
.face path { fill: none; stroke: var(--night); stroke-width: 3; stroke-linecap: round }
.face .eyes { stroke-width: 4 }

.choice { display: grid; gap: 0.3rem }
.choice > span { color: var(--muted-foreground); font-size: 0.8rem }
.choice .segmented { display: grid; grid-auto-flow: column; grid-auto-columns: 1fr }
.seasons { display: grid; grid-template-columns: 1fr 1fr; gap: 0.4rem }
.seasons [aria-pressed="true"] { box-shadow: inset 0 0 0 1.5px var(--real) }

.tally { font-size: 0.85rem; font-variant-numeric: tabular-nums }
.tally ul { margin: 0; padding: 0; color: var(--muted-foreground); list-style: none }
.tally b, .some-lost { color: var(--lost) }

.below { grid-area: below; display: grid; gap: 0.9rem; min-width: 0 }

.follower {
  display: grid;
  grid-template-columns: clamp(11.5rem, 26% - 1.5rem, 17.5rem) 1fr;
  gap: 0.4rem 1.5rem;
  align-items: center;
  min-height: 3.5rem;
  font-variant-numeric: tabular-nums;
}

.follower b { color: var(--ink) }

.beam-log { display: grid; grid-template-columns: minmax(0, 1fr); gap: 0.6rem }
.beam-log > button { justify-self: start }
.beam-log tr, .beam-log th { --row-background: var(--night); background: var(--night) }
.beam-log .outcome { white-space: normal }
