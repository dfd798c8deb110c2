/* On a tablet, the words go above the stage and the controls below it. */
@media (max-width: 62rem) {
  main .lesson { grid-template: "brief" "stage" "controls" "below" / minmax(0, 1fr) }
  main .stage { --plot-height: clamp(16rem, 38vh, 24rem) }
  main .three-passes { --plot-height: 22rem }
}

/* On a phone, the sea goes above the chart. Both are short, so a drag and its effect show together. */
@media (max-width: 40rem) {
  :root main { padding-inline: 0.75rem }
  main h1 { font-size: 1.6rem }
  main [role="tablist"] { gap: 0.25rem; justify-content: space-between; width: 100% }
  main [role="tab"] { flex: 1; height: auto; padding-block: 0.4rem; font-size: 0.8rem; line-height: 1.2; white-space: normal }
  main .step { display: none }

  main .stage { grid-template-columns: minmax(0, 1fr) }
  main .scene { order: -2; grid-template-rows: 3.1rem 13rem 1.6rem }
  main .chart { grid-template-rows: 3rem 15.5rem 1.6rem; padding-left: 3.4rem; border-top: 1px solid var(--edge) }
  /* Lesson 2 has nothing to drag, and its soundings have to fit on a screen with the words below. */
  main .chart-first .chart { order: -3; border-top: none }
  main .chart-title strong { width: auto; margin-right: auto; font-size: inherit }
  main .knot-depth { display: block }
  main .handle input { height: 2rem }
  main .ship { width: 2.25rem }
  main .legend { bottom: 0.1rem; gap: 0 0.5rem; font-size: 0.65rem }
  main .depth-mark, main .axis { font-size: 0.65rem }
  main .gap-chart { order: -1; min-height: 5rem }
  /* This has room for the note, so that Undo, which is below it, stays under the finger. */
  main .shifter { min-height: 5.75rem }
  main .three-passes .scene { --margin: 2.25rem; grid-template-rows: 4.6rem 22rem 1.6rem }
  main .heading { --mast: 3.4rem; font-size: 0.65rem }
  main .follower, main .overlaps, main .primer { grid-template-columns: minmax(0, 1fr) }
}

/* On the narrowest phones, the ships are so close that the outer headings have to lean outward. */
@media (max-width: 23rem) {
  main .ship.left-pass + .heading { translate: -62% }
  main .ship.right-pass + .heading { translate: -38% }
}
