.park { position: relative; overflow: hidden }
svg { display: block; width: 100% }
path { fill: none; stroke-linecap: round; stroke-linejoin: round }

.original { stroke: var(--ink); stroke-width: 3; opacity: 0.3 }
