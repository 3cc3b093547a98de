/* The ride camera sets this, to leave the markers out of its copy of the park. */
.marker { visibility: var(--markers, visible) }

circle { fill: var(--kind); stroke: white; stroke-width: 2.5 }
text { fill: var(--on-kind); font-size: 17px; font-weight: 700; text-anchor: middle; dominant-baseline: central }
path { fill: none; stroke: var(--kind); stroke-linecap: round; stroke-linejoin: round }

/* Bends are many and slight, so their markers are quieter. */
.rounded circle { stroke-width: 1.5 }
.rounded text { font-size: 13px }

.arrow { stroke-width: 3 }
.glow { stroke-width: 38; opacity: 0.4 }
