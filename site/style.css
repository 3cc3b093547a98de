@import "stet/look";

@palette { color: #d23b3b; gray: warm }

:root {
  --radius: 12px;
  --font-sans: ui-rounded, "Nunito", "Trebuchet MS", system-ui, sans-serif;
  --font-heading: "Rockwell", "Roboto Slab", Georgia, serif;

  --ink: #33263f;
  --cream: #fff8e7;
  --rail: #d23b3b;

  /* Each kind of alteration has one color, on the track, in the list and on the chart. */
  --lowered: #1769b5;
  --rounded: #14795a;
  --chained: #ffc22e;
  --joined: #7b4bc4;
}

body { background: light-dark(#fdf6e9, #1e1924) }
