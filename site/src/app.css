/* The page is no wider than lets the park and its controls fit in the window's height. */
main {
  --beside-park: 23.5rem;
  display: grid;
  grid-template-columns: minmax(0, 1fr) 20rem;
  gap: 0.75rem 1rem;
  max-width: max(62rem, (100dvh - 15.5rem) * 5 / 3 + var(--beside-park));
  margin: 0 auto;
  padding: 0.75rem 1.25rem;
}

header {
  grid-column: 1 / -1;
  display: flex;
  flex-wrap: wrap;
  align-items: center;
  justify-content: space-between;
  gap: 0.5rem 1rem;
}

h1 { margin: 0; font-size: 1.75rem; line-height: 1.15 }
h1 span { color: var(--primary-text) }
hgroup p { margin: 0 }

.buttons, .group { display: flex; flex-wrap: wrap; gap: 0.375rem }
.group button { border-radius: 2rem }

.stage, aside {
  overflow: hidden;
  border: 1px solid var(--border);
  border-radius: 1rem;
  background: var(--card);
}

/* The panel takes its height from the stage beside it, so that a long list scrolls. Beside a small
   stage, it keeps room for a few entries. */
aside { display: flex; flex-direction: column; min-height: 33rem; contain: size }
.stage { align-self: start }

.close-calls { padding: 0.75rem 1rem 0 }
.close-calls p { margin: 0; font-size: 0.8125rem }

.limit { display: grid; gap: 0.25rem; padding: 0.375rem 1rem 0.75rem }
.limit input { width: 100% }
.setting { display: flex; align-items: baseline; justify-content: space-between }
.setting strong { font: 700 1.375rem var(--font-heading) }

@media (max-width: 56rem) {
  main { --beside-park: 1rem; grid-template-columns: minmax(0, 1fr); padding: 0.75rem 0.5rem }
  h1 { font-size: 1.5rem }
  .group { display: contents }
  aside { min-height: 0; max-height: 42rem; contain: none }
}

/* A swipe on the park draws. So on a short screen, which the park could fill, it's kept a little
   shorter than the screen, and each side of the page has a finger's width to scroll by. */
@media (orientation: landscape) and (max-height: 44rem) {
  main { width: min(100% - 5rem, (100svh - 2rem) * 5 / 3 + var(--beside-park)) }
}
