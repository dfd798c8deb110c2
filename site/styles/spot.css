/* Lesson 4 alone. */

/* The picture spans 35 m of depth at most, so at this height 1 m is at least 10 pixels. */
.three-passes { --plot-height: clamp(22rem, 100vh - 28rem, 34rem); grid-template-columns: minmax(0, 1fr) }

.three-passes .scene { grid-template-rows: 5.5rem var(--plot-height) 1.75rem }
.three-passes .scene .plot { background: #0a2540 }
.three-passes .rule { stroke: #ffffff1c }
.three-passes .sounding { stroke-width: clamp(2.5px, 0.35vw, 5px) }
.three-passes .middle-pass .sounding { stroke-width: clamp(5px, 0.6vw, 8.5px) }

/* The depth labels have a margin to themselves, since soundings can come almost to the edge. */
.three-passes .scene { --margin: 2.75rem }
.three-passes .scene :is(.plot, .axis) { margin-left: var(--margin) }
.three-passes .depth-mark { left: calc(-1 * var(--margin)); width: var(--margin); padding-right: 0.2rem; text-align: right; white-space: nowrap }

/* The ships float on a strip that stands for all the water above the picture. */
.left-out {
  position: absolute;
  inset: auto 0 100% calc(-1 * var(--margin));
  height: 1.1rem;
  border-bottom: 1px dashed #ffffff70;
  background: #094a7a;
  color: #ffffffc0;
  font-size: 0.65rem;
  line-height: 1.1rem;
  text-align: center;
}

.three-passes .ship { top: -0.85rem }
.ship.reversed :is(.stem, .windows) { display: none }
.heading { position: absolute; bottom: calc(100% + var(--mast, 4.2rem)); display: flex; gap: 0.1rem; align-items: center; translate: -50%; white-space: nowrap }

.under-picture {
  display: flex;
  flex-wrap: wrap;
  gap: 0.4rem 1rem;
  align-items: center;
  justify-content: space-between;
  min-height: 2.9rem;
  padding: 0.4rem 0.75rem;
  border-top: 1px solid var(--edge);
}

.under-picture .legend { position: static; justify-content: start }

/* These keys are outside the picture, so they bring its background with them. */
@media (forced-colors: active) {
  .under-picture .legend { background: var(--panel); box-shadow: 0 0 0 0.25rem var(--panel) }
}

.overlaps { display: grid; grid-template-columns: 1fr 1fr; gap: 1px; padding-top: 1px; background: var(--edge) }
.overlap { display: grid; grid-template-rows: 1fr auto; background: var(--panel) }
.overlap p { order: -2; padding: 0.4rem 0.75rem; font-size: 0.8rem }
.overlap .number { white-space: nowrap }

/* The bars fill much of the chart's width, so the labels get rows of their own. So it keeps its
   height on a phone, where narrow.css shortens lesson 3's. */
.overlap .gap-chart { min-height: 7rem }
.overlap .gap-chart > svg:first-child { top: 1.5rem; height: calc(100% - 3rem) }

.tallies {
  display: grid;
  grid-template-columns: repeat(auto-fit, minmax(14rem, 1fr));
  gap: 0.2rem 1rem;
  padding: 0.5rem 0.75rem;
  border-top: 1px solid var(--edge);
}

.round-picker { display: grid; grid-template-columns: 1fr 5.5rem auto; gap: 0.3rem 0.4rem; align-items: center; max-width: none }
.round-picker :is(input, button) { min-width: 0; min-height: 0; height: 1.9rem }
.round-picker span { grid-column: 1 / -1 }

.answers { display: grid; gap: 0.4rem }
.answers button { display: grid; gap: 0.1rem; justify-content: stretch; height: auto; padding: 0.5rem 0.8rem; line-height: 1.3; text-align: start; white-space: normal }
.answers small, .tells dd { color: var(--muted-foreground); font-size: 0.8rem; font-weight: normal }

.tells { display: block; margin: 0; line-height: 1.3 }
.tells dt { color: var(--foreground); font-weight: 600 }
.tells dd { margin: 0 0 0.45rem }

.debrief.verdict { --ink: var(--destructive) }
.debrief.right { --ink: var(--success) }

.summary { grid-area: stage }
.summary tr, .summary th { --row-background: var(--night); background: var(--night) }
