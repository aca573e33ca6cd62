/* The diagram is dark in both themes, like the wall of a control room. */
.diagram, .legend {
  --live: #4fb8a8;
  --idle: #8494ab;
  --asked: #8fb8ff;
  --thin: #ffbe45;
  --dead: #ff7a70;
}

.diagram { display: block; width: 100%; text-anchor: middle; user-select: none; }

[data-state=in_service] { --wire: var(--live); }
[data-state=lifeline] { --wire: var(--thin); }
[data-state=unfed] { --wire: #c9706a; }
[data-state=out] { --wire: var(--idle); }
[data-state=proposed] { --wire: var(--asked); }

.wire line { stroke: var(--wire); stroke-width: 2.5; transition: stroke .25s; }

.wire rect {
  fill: var(--wall);
  stroke: var(--wire);
  stroke-width: 1.2;
  transition: fill .25s, stroke .25s;
}

.line-name { fill: var(--wire); font-size: 11.5px; font-weight: 650; }

.holder {
  fill: #e6edf7;
  font-size: 11.5px;
  font-weight: 650;
  stroke: var(--wall);
  stroke-width: 5;
  paint-order: stroke;
}

.wire[data-state=lifeline] line { stroke-width: 4.5; }
.wire:is([data-state=out], [data-state=proposed]) {
  line { stroke-width: 2; stroke-dasharray: 3 6; }
  rect { fill: var(--wire); }
  .line-name { fill: var(--wall); }
}

.target { fill: transparent; cursor: pointer; }
.target:hover { fill: #8fb8ff38; }

.name { font-size: 14px; font-weight: 650; fill: #f2f6fb; }
.count { font-size: 11.5px; fill: #b4c2d6; }

.intake rect { fill: var(--live); }
.intake text { fill: #06231f; }

.town .box {
  fill: #17384a;
  stroke: var(--tone, var(--live));
  stroke-width: 1.5;
  transition: fill .25s, stroke .25s;
}

.town[data-supply=one_path] { --tone: var(--thin); .box { fill: #3d3320; } }
.town[data-supply=cut_off] {
  --tone: var(--dead);
  .box { fill: #1a0c10; stroke-width: 2; filter: drop-shadow(0 0 7px #ff5a4e99); }
}

.flag { fill: var(--tone); }

.flag-text {
  fill: #1c1204;
  font-size: 10px;
  font-weight: 750;
  text-transform: uppercase;
  letter-spacing: .03em;
}

.legend {
  display: flex;
  flex-wrap: wrap;
  justify-content: center;
  gap: 0 1rem;
  margin: 0;
  padding: 0;
  list-style: none;
  font-size: .75rem;
  color: #b4c2d6;
}

.legend li { display: flex; align-items: center; gap: .35rem; margin: 0; }
.legend li::before { content: ""; width: 1.2rem; border-top: 2px solid var(--wire); }
.legend :is([data-state=out], [data-state=proposed])::before { border-top-style: dashed; }
.legend [data-state=lifeline]::before { border-top-width: 4px; }

/* The drawing shrinks on a phone, so its words have to grow. */
@media (width < 30rem) {
  .name { font-size: 16px; }
  .count, .line-name, .holder { font-size: 13.5px; }
  .legend { gap: 0 .6rem; font-size: .7rem; }
}
