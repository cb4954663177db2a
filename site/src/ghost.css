.ghosts { pointer-events: none; stroke-linejoin: round; }
.outline { --line: var(--plan); --edge: #fff; }
.outline.chosen { --edge: var(--bulb); }

.halo { fill: #fff; fill-opacity: 0.3; stroke: var(--edge); stroke-width: 5.5; }
.dashes { fill: none; stroke: var(--line); stroke-width: 2.5; stroke-dasharray: 7 4; }
.chosen .halo { fill: var(--bulb); fill-opacity: 0.55; stroke-width: 10; }
.chosen .dashes { stroke-width: 4; }

polyline { fill: none; stroke-linecap: round; }
.label-halo { stroke: var(--edge); stroke-width: 9; }
.label-side { stroke: var(--line); stroke-width: 6; }
.arrow { fill: var(--line); }

.tag rect { fill: var(--line); stroke: var(--edge); stroke-width: 1.5; }
.tag text { fill: #fff; font-size: 12px; font-weight: 700; text-anchor: middle; }

@media (max-width: 34rem) {
  .tag > * { scale: 1.25; }
}
