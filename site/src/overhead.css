svg { display: block; width: 100%; overflow: visible; user-select: none; touch-action: none; }
svg.closing { filter: brightness(0.45); transition: filter 0.4s 0.8s; }
text { text-anchor: middle; }

.shadows { fill: #3a62b0; opacity: 0.24; }

.lane { --tone: var(--good); }
.lane.missed { --tone: var(--bad); }
.lane polyline { fill: var(--tone); fill-opacity: 0.3; stroke: var(--tone); stroke-width: 2; }
.lane.missed polyline { stroke-dasharray: 7 5; }
.lane text { fill: #fff; font-size: 13px; font-weight: 700; }

.lines { fill: none; pointer-events: none; stroke-width: 1; stroke-opacity: 0.45; }
.lines.chosen { stroke-width: 2; stroke-opacity: 0.95; }
.closing .lines { opacity: 0; }
.reaches { stroke: #f5b62c; }
.blocked, .beyond { stroke: #ff5c5c; }
.beyond { stroke-dasharray: 2 4; }
.spot { fill: var(--bad); }
.spot.lit { fill: var(--good); }

.carried { fill-opacity: 0.45; stroke: #fff; stroke-width: 2; stroke-dasharray: 6 4; pointer-events: none; }
.knob { cursor: grab; }
.knob path, .cap { fill: none; stroke: var(--ink); stroke-width: 2; stroke-linecap: round; }
.cap { fill: var(--bulb); }
