.dashboard { display: grid; grid-template-columns: 8.5rem minmax(0, 1fr); align-items: center; gap: 0.5rem 1rem; padding: 0.625rem 1rem }
.controls { display: grid; gap: 0.25rem; text-align: center; font-variant-numeric: tabular-nums }
p { margin: 0; font-size: 0.8125rem }
.speed strong { display: inline-block; min-width: 3ch; font: 700 1.75rem var(--font-heading); text-align: end }

@media (max-width: 40rem) {
  .dashboard { grid-template-columns: minmax(0, 1fr); padding-inline: 0.625rem }
  .controls { grid-template-columns: 8.5rem 1fr 1fr; align-items: center }
}
