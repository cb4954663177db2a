.fur { pointer-events: none; }
polygon { fill: #6f9a3c; }
path { fill: none; stroke-linecap: round; }
.undercoat { stroke: #4c7a45; }
.topcoat { stroke: #a5c96f; }

.eye { fill: #fff; stroke: var(--ink); stroke-width: 1.5; animation: blink 4s infinite; }
.pupil { fill: var(--ink); stroke: none; }
@keyframes blink { 0%, 94%, 100% { scale: 1 1; } 97% { scale: 1 0.1; } }
