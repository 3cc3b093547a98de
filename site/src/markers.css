/* The ride camera sets this, to leave the markers out of its copy of the park. */
.marker { visibility: var(--markers, visible) }

circle { fill: var(--kind); stroke: white; stroke-width: 2.5 }
text { fill: var(--on-kind); font-size: 17px; font-weight: 700; text-anchor: middle; dominant-baseline: central }
path { fill: none; stroke: var(--kind); stroke-linecap: round; stroke-linejoin: round }

/* Bends are many and slight, so their markers are quieter. */
.rounded circle { stroke-width: 1.5 }
.rounded text { font-size: 13px }

/* The picture shrinks with the park, so a lit marker grows to keep its number at 10px or more. */
.lit circle { r: calc(15px * var(--zoom, 1.2)); stroke-width: calc(2.5px * var(--zoom, 1.2)) }
.lit text { font-size: calc(17px * var(--zoom, 1.2)) }

@container (width < 720px) {
  .lit { --zoom: 1.7 }
  .lit :is(circle, text) { translate: var(--shift) }
}

@container (width < 480px) {
  .lit { --zoom: 2.4 }
}

.arrow { stroke-width: 3 }
.glow { stroke-width: 38; opacity: 0.4 }
