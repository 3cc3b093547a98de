@import "stet/look";

@palette { color: #d23b3b; gray: warm }

:root {
  --radius: 12px;
  --font-sans: ui-rounded, "Nunito", "Trebuchet MS", system-ui, sans-serif;
  --font-heading: "Rockwell", "Roboto Slab", Georgia, serif;

  --ink: #33263f;
  --cream: #fff8e7;
  --rail: #d23b3b;
  --gold: #ffc22e;
  --ice: #22c9dd;
}

/* Each kind of alteration has one color, on the track and in the list. */
.lowered { --kind: #1769b5; --on-kind: white }
.rounded, .tucked { --kind: #14795a; --on-kind: white }
.chained { --kind: var(--gold); --on-kind: var(--ink) }
.raised { --kind: #b8237d; --on-kind: white }
.braked { --kind: var(--ice); --on-kind: var(--ink) }
.joined { --kind: #7b4bc4; --on-kind: white }

html, body { background: light-dark(#fdf6e9, #14110d) }
