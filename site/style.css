@import "stet/look";

@palette { color: #24614d; gray: warm }

:root {
  --font-heading: "Iowan Old Style", "Palatino Linotype", Georgia, "Liberation Serif", serif;
  --font-record: "Courier Prime", ui-monospace, "Liberation Mono", monospace;
  --radius: 8px;

  --desk: light-dark(#f1eadb, #181a18);
  --paper: light-dark(#fffdf7, #232522);
  --edge: light-dark(#ddd2bb, #3d403a);
  --red: light-dark(#a52f28, #f2958c);
  --green: light-dark(#1d6b46, #7fd0a3);
  --highlight: light-dark(#fbeeb5, #4a4220);
  --baize: #1d3a31;
  --blotter: radial-gradient(circle, #356452, var(--baize));
  --brass: #f0cb62;
  --cream: #f8f1df;
  --tile: light-dark(#f8f2e3, #31342f);
}

@media (min-width: 100rem) and (min-height: 54rem) {
  :root { font-size: 118% }
}

body { background: var(--desk) }

h2, h3 { font-family: var(--font-heading) }

:root:has(:modal) { overflow: hidden }

.panel {
  background: var(--paper);
  border: 1px solid var(--edge);
  border-radius: 10px;
}

.eyebrow {
  margin: 0;
  color: var(--muted-foreground);
  font: 700 0.72rem/1.4 var(--font-sans);
  letter-spacing: 0.09em;
  text-transform: uppercase;
}

button.brass {
  background: var(--brass);
  border-color: transparent;
  color: #2a2108;
  font-weight: 700;
}

button.brass:hover { background: #f8dc8a }

@media (prefers-reduced-motion: reduce) {
  * { animation: none !important; transition: none !important }
}

@media (width < 52rem) {
  :root:has(.hint) { scroll-padding-bottom: 5rem }
  body:has(.hint) { padding-bottom: 4rem }
}
