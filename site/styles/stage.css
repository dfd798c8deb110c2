/* The chart and the sea sit side by side, and have the same rows so that their depths line up. */
.stage {
  display: grid;
  grid-template-columns: clamp(13rem, 26%, 19rem) minmax(0, 1fr);
  overflow: hidden;
  border: 1px solid var(--edge);
  border-radius: 0.75rem;
  background: var(--panel);
  font-size: 0.75rem;
  font-variant-numeric: tabular-nums;
  user-select: none;
}

.chart, .scene {
  display: grid;
  grid-template-rows: 4.25rem var(--plot-height, clamp(19rem, 100vh - 18rem, 36rem)) 1.75rem;
}

.plot, .axis { position: relative }
.plot > svg:first-child { position: absolute; inset: 0; width: 100%; height: 100% }

/* The pictures are stretched to fit, but their lines keep their width. `:where` lets a plain class
   override these, as the two filled shapes do. */
:where(.plot > svg:first-child) path {
  fill: none;
  stroke-linecap: round;
  stroke-linejoin: round;
  vector-effect: non-scaling-stroke;
}

.axis span {
  position: absolute;
  top: 0.3rem;
  translate: -50%;
  color: var(--muted-foreground);
  white-space: nowrap;
}

/* The chart */

.chart { padding: 0 1.5rem }
.chart .plot > svg { overflow: visible }
.chart-title { display: flex; flex-wrap: wrap; gap: 0 0.9rem; align-content: start; padding-top: 0.6rem }
.chart-title strong { width: 100%; font-size: 0.85rem }

.real { --ink: var(--real) }
.assumed { --ink: var(--assumed) }

.key { color: var(--ink); white-space: nowrap }
.key::before { content: ""; display: inline-block; width: 1rem; margin: 0 0.3rem 0.2rem 0; border-top: 2px solid }
.key.assumed::before { border-top-style: dashed }
.key.unknown { color: var(--muted-foreground) }
.key.unknown::before { display: none }

/* Beside the sea, the chart shares its depth marks. These are for when it stands alone. */
.knot-depth {
  position: absolute;
  right: calc(100% + 0.8rem);
  display: none;
  translate: 0 -50%;
  color: var(--muted-foreground);
  font-size: 0.65rem;
  white-space: nowrap;
}

.rule { stroke: var(--edge) }
.profile { stroke: var(--ink); stroke-width: 2.5 }
.profile.assumed { stroke-dasharray: 5 6 }
.difference { fill: var(--assumed); fill-opacity: 0.1 }

.temperatures {
  position: absolute;
  inset: auto 0 0;
  display: flex;
  justify-content: space-between;
  padding: 0 0.4rem;
  background: linear-gradient(to right, #072044, #094a7a, #2a549c, #684892, #9c3e6c, #ba4a38);
  color: white;
}

.handle { --thumb: 1.25rem; position: absolute; inset-inline: 0 }

/* A slider is one thumb wider than the chart, so that the thumb's center lies on the line. */
.handle input {
  position: absolute;
  top: 0;
  left: calc(var(--thumb) / -2);
  width: calc(100% + var(--thumb));
  max-width: none;
  height: 2.25rem;
  margin: 0;
  translate: 0 -50%;
  outline: none;
  overflow: visible;
  background: none;
  appearance: none;
  cursor: ew-resize;
  touch-action: pan-y;
}

.handle input::-webkit-slider-thumb {
  width: var(--thumb);
  height: var(--thumb);
  border: 3px solid var(--panel);
  border-radius: 50%;
  background: var(--ink);
  box-shadow: 0 0 0 var(--halo, 1.5px) var(--ink);
  appearance: none;
}

.handle input::-moz-range-thumb {
  box-sizing: border-box;
  width: var(--thumb);
  height: var(--thumb);
  border: 3px solid var(--panel);
  border-radius: 50%;
  background: var(--ink);
  box-shadow: 0 0 0 var(--halo, 1.5px) var(--ink);
}

.handle input:hover { --halo: 3px }
.handle input:focus-visible { --halo: 5px }

.handle span {
  position: absolute;
  padding: 0 0.2rem;
  translate: 1rem -50%;
  border-radius: 0.25rem;
  background: var(--panel);
  color: var(--ink);
  pointer-events: none;
}

.handle span.before { translate: calc(-100% - 1rem) -50% }

/* The sea */

.sky { background: linear-gradient(#16304d, #5b7f9e 80%, #a9b7b8) }
.water { shape-rendering: crispEdges }
.ground { fill: url(#sediment) }
.seabed { stroke: var(--sand); stroke-width: 2 }

.depth-mark { position: absolute; left: 0.5rem; translate: 0 -100%; color: #ffffffc0; pointer-events: none }
.depth-mark::after { content: ""; position: absolute; inset: auto 0 0 -0.5rem; border-top: 1px solid #ffffff50 }

.ship { position: absolute; top: 0.3rem; width: 3rem; translate: -50% -100% }
.hull { fill: var(--ink, #ff7a45) }
.stem { fill: #00000030 }
.cabin { fill: #f4f8fb }
.rigging, .windows { fill: none; stroke: #f4f8fb; stroke-width: 1.5 }
.windows { stroke: #16304d; stroke-width: 2.5; stroke-dasharray: 4 1 }

.beam { stroke: var(--ink, var(--real)); stroke-opacity: 0.33 }
.beam.lost { stroke: var(--lost); stroke-opacity: 1; stroke-width: 1.5; stroke-dasharray: 2 4 }
/* `dot_radius` in scene.stet is half of the widest of these, so change the two together. */
.sounding { stroke: var(--ink, var(--assumed)); stroke-width: clamp(3px, 0.5vw, 7px) }
.wavefront { stroke: var(--ink, white); stroke-width: 2; opacity: 0 }

@media (prefers-reduced-motion: no-preference) {
  .wavefront { animation: ping 4s infinite ease-out }
}

@keyframes ping {
  0%, 14% { opacity: 0 }
  2% { opacity: 0.6 }
}

.legend {
  position: absolute;
  inset: auto 0 0.4rem;
  display: flex;
  flex-wrap: wrap;
  gap: 0 1rem;
  justify-content: center;
  pointer-events: none;
}

/* With this key the legend can take two lines, and would run into the deepest depth mark. */
.legend:has(.lost-key) { padding-inline: 2.9rem }

.seabed-key { --ink: var(--sand) }
.lost-key { --ink: var(--lost) }
.key.lost-key::before { border-top-style: dashed }
.key.dots::before { margin-bottom: 0.1rem; border-top: 4px dotted }

/* Color is what tells the lines and dots apart, so pictures and their keys keep it in any theme. */
@media (forced-colors: active) {
  .chart, .scene, .gap-chart, .legend { forced-color-adjust: none }
  .chart, .scene { background: var(--panel) }
}
