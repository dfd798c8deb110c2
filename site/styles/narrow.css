/* This sheet comes last, so a rule here overrides any other that has as specific a selector. */

/* On a tablet, the words go above the stage and the controls below it. */
@media (max-width: 62rem) {
  .lesson { grid-template: "brief" "stage" "controls" "below" / minmax(0, 1fr) }
  .stage { --plot-height: clamp(16rem, 38vh, 24rem) }
  .three-passes { --plot-height: 22rem }
}

/* On a phone, the sea goes above the chart. Both are short, so a drag and its effect show together. */
@media (max-width: 40rem) {
  main { padding-inline: 0.75rem }
  h1 { font-size: 1.6rem }
  [role="tablist"] { gap: 0.25rem; justify-content: space-between; width: 100% }
  [role="tab"] { flex: 1; height: auto; padding-block: 0.4rem; font-size: 0.8rem; line-height: 1.2; white-space: normal }
  .step { display: none }

  .stage { grid-template-columns: minmax(0, 1fr) }
  .scene { order: -2; grid-template-rows: 3.1rem 13rem 1.6rem }
  .chart { grid-template-rows: 3rem 15.5rem 1.6rem; padding-left: 3.4rem; border-top: 1px solid var(--edge) }
  /* Lesson 2 has nothing to drag, and its soundings have to fit on a screen with the words below. */
  .chart-first .chart { order: -3; border-top: none }
  .chart-title strong { width: auto; margin-right: auto; font-size: inherit }
  .knot-depth { display: block }
  .handle input { height: 2rem }
  .ship { width: 2.25rem }
  .legend { bottom: 0.1rem; gap: 0 0.5rem; font-size: 0.65rem }
  .depth-mark, .axis { font-size: 0.65rem }
  .gap-chart { order: -1; min-height: 5rem }
  /* This has room for the note, so that Undo, which is below it, stays under the finger. */
  .shifter { min-height: 5.75rem }
  .three-passes .scene { --margin: 2.25rem; grid-template-rows: 4.6rem 22rem 1.6rem }
  .heading { --mast: 3.4rem; font-size: 0.65rem }
  .follower, .overlaps, .primer { grid-template-columns: minmax(0, 1fr) }
}

/* On the narrowest phones, the ships are so close that the outer headings have to lean outward. */
@media (max-width: 23rem) {
  .ship.left-pass + .heading { translate: -62% }
  .ship.right-pass + .heading { translate: -38% }
}
