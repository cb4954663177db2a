text { text-anchor: middle; }

.piece { cursor: grab; outline: none; }
.piece:active { cursor: grabbing; }
.piece:hover .body { stroke: var(--ink); }
.piece:is(.chosen, :focus-visible) .body { stroke: var(--ink); stroke-width: 3.5; filter: drop-shadow(0 0 6px #ffbf1f); }

.body { stroke: #1d2b3670; stroke-width: 1.5; }
.dish { fill: #ffffff9e; }
.picture { font-size: 23px; }
.name { fill: var(--ink); font-size: 10.5px; font-weight: 700; }

.label, .label-edge { fill: none; stroke-linecap: round; stroke-linejoin: round; }
.label { stroke: #fff; stroke-width: 9; }
.label-edge { stroke: var(--ink); stroke-width: 12; }
.unseen .label-edge { stroke: var(--bad); stroke-width: 14; }
.unseen .dish { fill: #c3cad9e0; }
.alarm circle { fill: var(--bad); stroke: #fff; stroke-width: 2; }
.alarm text { fill: #fff; font-size: 16px; font-weight: 800; }

.leaving { translate: 0 380px; opacity: 0; transition: translate 1s ease-in, opacity 0.3s 0.7s; }
