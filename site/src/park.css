.park { position: relative; overflow: hidden; container-type: inline-size; user-select: none }
.park > svg { display: block; width: 100%; cursor: crosshair; touch-action: none }
path { fill: none; stroke-linecap: round; stroke-linejoin: round }

.original { stroke: var(--ink); stroke-width: 3; opacity: 0.33 }

.supports { transition: opacity 0.6s }
.supports.unbuilt { opacity: 0; transition: none }
.spark { fill: white; stroke: var(--gold); stroke-width: 16; stroke-opacity: 0.7; paint-order: stroke }

.attraction { transition: opacity 0.2s }
.drawing .attraction { opacity: 0.08 }
.ink { stroke: var(--ink); stroke-width: 6 }
.start { fill: white; fill-opacity: 0.6; stroke: var(--rail); stroke-width: 4 }

/* The car only crawls high up, so this stays low, where it can't hide it. */
.hurry {
  position: absolute;
  inset: auto 0.75em calc(max(2.8cqw, 1rem) + 0.5em) auto;
  display: flex;
  align-items: center;
  gap: 0.4em;
  margin: 0;
  padding: 0.2em 0.8em;
  border-radius: 2em;
  background: var(--ink);
  color: white;
  font-size: max(2.2cqw, 0.75rem);
  font-weight: 700;
  pointer-events: none;
}

.hint {
  position: absolute;
  inset: auto 0 0;
  display: flex;
  align-items: center;
  justify-content: center;
  gap: 0.4em;
  height: max(2.8cqw, 1rem);
  margin: 0;
  background: #6fae6c;
  color: #12301a;
  font-size: max(1.6cqw, 0.7rem);
  font-weight: 600;
  pointer-events: none;
}
