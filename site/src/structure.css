path { fill: none; stroke-linejoin: round }

.trestle { stroke: #b08d68; stroke-width: 1.6; opacity: 0.38 }
.ties { stroke: #6d2430; stroke-width: 14; stroke-dasharray: 2.5 8 }
.rail { stroke: var(--rail); stroke-width: 8; stroke-linecap: round }
.shine { stroke: #ff9d8a; stroke-width: 1.6 }
.chain-bed { stroke: var(--ink); stroke-width: 12; stroke-linecap: round }
.chain { stroke: var(--gold); stroke-width: 6.5; stroke-linecap: round; stroke-dasharray: 4 9 }

/* A chain runs along the rail, and a brake's pads clamp it from both sides. */
.brake-bed { stroke: var(--ink); stroke-width: 28; stroke-linecap: butt }
.brake { stroke: var(--ice); stroke-width: 23; stroke-linecap: butt }

.posts { stroke: #7a5a44; stroke-width: 3.5 }
.platform { fill: #7a5a44 }
.flag { fill: var(--gold) }
.awning { fill: #2b8a94 }
.awning.pale { fill: var(--cream) }
