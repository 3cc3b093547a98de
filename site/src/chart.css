figure { display: grid; gap: 0.25rem; margin: 0 }
figcaption { display: flex; flex-wrap: wrap; gap: 0 0.75rem; margin: 0; font-size: 0.75rem }

.key::before { content: ""; display: inline-block; width: 0.75rem; margin-inline-end: 0.3rem; border-top: 3px solid var(--line); vertical-align: middle }
.reach-key, .reach-profile { --line: light-dark(#c98a00, var(--gold)) }
.track-key, .track-profile { --line: light-dark(var(--rail), #f0685f) }
.drawn-key, .drawn-profile { --line: light-dark(#b9b2bd, #77707c) }

.plot { position: relative; height: 5.25rem; overflow: hidden; border-radius: 0.5rem; background: light-dark(#fbf6ec, #14110d) }
.plot:has(:focus-visible) { outline: 2px solid var(--primary) }
svg { display: block; width: 100%; height: 100% }
path { fill: none; stroke: var(--line); stroke-width: 2; stroke-linejoin: round; vector-effect: non-scaling-stroke }
.cursor { position: absolute; inset-block: 0; width: 2px; margin-left: -1px; background: var(--foreground) }
.spare { fill: var(--gold); stroke: none; opacity: 0.28 }

/* The slider is invisible, and the chart's cursor stands in for its thumb. */
input { position: absolute; inset: 0 -0.5rem; width: calc(100% + 1rem); max-width: none; height: 100%; margin: 0; opacity: 0; cursor: ew-resize }
