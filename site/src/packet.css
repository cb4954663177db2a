text { fill: var(--ink); font-weight: 700; text-anchor: middle; }

.packet { cursor: pointer; }
.shade { fill: #33507a38; }
.body { stroke: #1d2b3680; stroke-width: 1.2; stroke-linejoin: round; }
.chosen .body { stroke: var(--ink); stroke-width: 4; }
.chosen .shade { fill: #ffbf1f; }
.top { fill: #ffffff9e; }
.glass { fill: #ffffff94; }
.cap { fill: #1d2b3659; }
.label { fill: #fffef9; stroke: #1d2b3640; stroke-width: 0.8; }

mask { fill: #fff; }
.bare { fill: #000; stroke: #000; stroke-width: 0.8; }
