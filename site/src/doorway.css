svg { display: block; width: 100%; user-select: none; }

.casing { fill: var(--enamel); }
.liner { fill: #fff; }
.side { fill: #cddfe2; }
.back { fill: #e2eeee; }
.ceiling { fill: #bfd3d8; }
.floor { fill: #fff6d6; }
.rib { stroke: #ecdca8; stroke-width: 1.5; }
.bulb { fill: #fffef6; stroke: #ffe9a0; stroke-width: 3; }
