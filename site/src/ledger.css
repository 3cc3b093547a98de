section { display: flex; flex: 1; flex-direction: column; min-height: 0; border-top: 1px solid var(--border) }

h2 { display: flex; align-items: baseline; gap: 0.5rem; margin: 0; padding: 0.75rem 1rem 0.375rem; font-size: 1.125rem }
h2 small { font: 0.8125rem var(--font-sans) }
p { margin: 0; padding: 0 1rem }
ol { margin: 0; padding: 0.25rem 0.5rem; overflow-y: auto; list-style: none }

button {
  display: grid;
  grid-template-columns: auto 1fr auto;
  align-items: center;
  gap: 0 0.5rem;
  width: 100%;
  padding: 0.4rem 0.5rem;
  border-radius: 0.625rem;
  font-size: 0.8125rem;
  text-align: start;
  transition: background 0.2s, opacity 0.2s;
}

.entry:hover, button[aria-current] { background: color-mix(in srgb, var(--kind) 16%, transparent) }
.entry.unreached { opacity: 0.2 }
button small { font-size: 0.75rem }

.count {
  display: grid;
  grid-row: span 2;
  place-items: center;
  width: 1.625rem;
  height: 1.625rem;
  border-radius: 50%;
  background: var(--kind);
  color: var(--on-kind);
  font-weight: 700;
}

.detail { grid-column: span 2 }

/* Small bends line up with the words of the row above, and have a bend's color whatever that is. */
.tucked { margin-inline-start: 2.125rem; transition: opacity 0.2s }
.tucked.unreached { visibility: hidden; opacity: 0; transition: none }
ul { margin: 0; padding: 0; list-style: none }
.tucked .entry { grid-template-columns: 1fr auto; padding-block: 0.25rem }
.tucked strong { font-weight: 500 }

.line { display: flex; justify-content: start; gap: 0.25rem; min-height: 1.75rem; padding: 0 0.25rem }
.line:hover small { text-decoration: underline }
.chevron { display: flex; transition: rotate 0.2s }
.line[aria-expanded="true"] .chevron { rotate: 90deg }

/* This leaves room to see the last line open, when the list is scrolled to its end. */
ol > li:last-child .line[aria-expanded="false"] { margin-bottom: 2.5rem }
