svg { display: block; width: 100%; user-select: none; }
text { text-anchor: middle; }

.casing { fill: var(--enamel); }
.liner { fill: #fff; }
.glass { fill: #fff6d6; }
.rib { stroke: #f0e2b2; stroke-width: 2; }
.shadows { fill: #33507a; opacity: 0.3; }

.bag rect { fill: #8a6641; stroke: #c69c68; stroke-width: 6; }
.bag path { fill: none; stroke: #735233; stroke-width: 2; }

.lane { --tone: var(--good); }
.lane.stuck { --tone: var(--bad); }
.lane path { fill: var(--tone); fill-opacity: 0.3; stroke: var(--tone); stroke-width: 2; }
.lane.stuck path { stroke-dasharray: 7 5; }
.lane text { fill: #fff; font-size: 13px; font-weight: 700; }

.lines { fill: none; pointer-events: none; stroke-width: 1; stroke-opacity: 0.45; }
.reaches { stroke: #f5b62c; }
.blocked, .beyond { stroke: #ff5c5c; }
.beyond { stroke-dasharray: 2 4; }
.spot { fill: var(--bad); }
.spot.lit { fill: var(--good); }

.shoulders { fill: #ee7d62; }
.skin { fill: #dba57c; }
.hair { fill: #4b3026; }
