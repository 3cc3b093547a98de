path { stroke-linecap: round; stroke-linejoin: round }

.arms { fill: none; stroke-width: 3 }
.tub { fill: #14808c; stroke: var(--ink); stroke-width: 1.2 }
.stripe { stroke: var(--cream); stroke-width: 2 }
.wheel { fill: var(--cream); stroke: var(--ink); stroke-width: 2 }
.dot { fill: var(--ink) }
.mouth { fill: none; stroke: var(--ink); stroke-width: 1 }

.bubble path { fill: white; stroke: var(--ink); stroke-width: 1.5 }
.bubble text { fill: var(--ink); font-size: 17px; font-weight: 700; text-anchor: middle; dominant-baseline: central }
