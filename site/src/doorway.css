svg { display: block; width: 100%; user-select: none; }

.casing { fill: var(--enamel); }
.liner { fill: #fff; }
.side { fill: #cddfe2; }
.back { fill: #e2eeee; }
.ceiling { fill: #bfd3d8; }
.floor { fill: #fff6d6; }
.rib { stroke: #ecdca8; stroke-width: 1.5; }
.bulb { fill: #fffef6; stroke: #ffe9a0; stroke-width: 3; }

.door { transform-origin: 318px 0; animation: swing 0.6s ease-in 0.4s backwards; }
.door .casing { stroke: #4f9c8c; stroke-width: 2; }
.handle { fill: #f4f8f8; stroke: #4f9c8c; stroke-width: 2; }
@keyframes swing { from { transform: scaleX(0); } }
