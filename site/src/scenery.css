.casing { fill: var(--enamel); }
.liner { fill: #fff; }
.glass { fill: #fff6d6; }
.rib { stroke: #f0e2b2; stroke-width: 2; }
.hinge { fill: #dfe9ec; stroke: #4f9c8c; stroke-width: 2; }

.bag rect { fill: #8a6641; stroke: #c69c68; stroke-width: 6; }
.bag path { fill: none; stroke: #735233; stroke-width: 2; }
.bag text { fill: #f6e3c4; font-size: 11px; font-weight: 700; letter-spacing: 3px; text-anchor: middle; }

.shoulders { fill: #ee7d62; }
.skin { fill: #dba57c; }
.hair { fill: #4b3026; }
