/* A lesson has its stage on the left, and its words and controls on the right. */
.lesson {
  display: grid;
  grid-template:
    "stage brief" auto
    "stage controls" auto
    "below controls" 1fr
    / minmax(0, 1fr) 20.5rem;
  gap: 0.9rem 1.5rem;
  align-items: start;
}

.stage { grid-area: stage }
.brief { grid-area: brief; display: grid; gap: 0.4rem }
.brief h2 { font-size: 1.5rem }
.brief p { color: #bccbd8 }
.brief b { color: var(--foreground) }
.controls { grid-area: controls; display: grid; gap: 0.9rem }

.progress { display: flex; align-items: center; justify-content: space-between; color: var(--muted-foreground) }
.progress div { display: flex; gap: 0.3rem }
.progress i { display: grid; place-items: center; width: 1.1rem; height: 1.1rem; border-radius: 50%; background: var(--secondary); color: var(--night); font: bold 0.7rem/1 var(--font-sans) }
.progress .right { background: var(--success) }
.progress .right::before { content: "✓" }
.progress .wrong { background: var(--destructive) }
.progress .wrong::before { content: "×" }

.shape {
  display: grid;
  grid-template-columns: 3.75rem 1fr;
  gap: 0.8rem;
  align-items: center;
  min-height: 6rem;
  padding: 0.6rem 0.8rem;
  border: 1px solid var(--edge);
  border-radius: 0.75rem;
  background: var(--panel);
}

.shape h3 { color: var(--assumed); font-size: 1.1rem }

.face circle { fill: var(--assumed) }
.face path { fill: none; stroke: var(--night); stroke-width: 3; stroke-linecap: round }
.face .eyes { stroke-width: 4 }

.tally { font-size: 0.85rem; font-variant-numeric: tabular-nums }
.tally ul { margin: 0; padding: 0; color: var(--muted-foreground); list-style: none }
.tally b, .some-lost { color: var(--lost) }
