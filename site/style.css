@import "stet/look";

@palette { color: #8a5a1c; gray: warm }

/* A workshop manual, lying open on a dark bench. Each view's own styles are beside its file. */
:root {
  --bench: #232a29;
  --chalk: #e9e1cd;
  --paper: #f7f1e1;
  --ink: #29231b;
  --faded: #6b604e;
  --rule: #ddd2b8;
  --bronze: #8a5a1c;
  --bright-bronze: #dba758;
  --wax: #ad3222;
  --pencil: #23579a;
  --patina: #23684f;
  --plum: #68408a;

  --radius: 3px;
  --font-size: 1rem;
  --font-sans: Charter, "Iowan Old Style", "Sitka Text", Cambria, "Liberation Serif", serif;
  --font-heading: "Avenir Next Condensed", "Liberation Sans Narrow", "Arial Narrow", sans-serif-condensed, sans-serif;
  --stamped: ui-monospace, "DejaVu Sans Mono", Consolas, monospace;
  --label: 700 0.78rem/1.3 var(--font-heading);
  --margin: clamp(0.9rem, 2.6vw, 2.25rem);
  --page-edges: 0 2px 0 #d5c9ab, 0 4px 0 #ebe2cb, 0 6px 0 #bfb292, 0 14px 28px #0008;
}

body { background: var(--bench) }

main {
  display: grid;
  grid-template-columns: minmax(0, 1fr);
  gap: 1.25rem;
  max-width: 82rem;
  margin: 0 auto;
  padding: 1.25rem clamp(0.5rem, 2vw, 2rem) 4rem;
  background: none;
  color: var(--ink);
}

h2 { margin: 0; font-size: 1.4rem; letter-spacing: 0 }

h2 small, h3 small {
  margin-right: 0.3rem;
  font: var(--label);
  letter-spacing: 0.1em;
  text-transform: uppercase;
  color: var(--bronze);
}

button { font-family: var(--font-heading); font-weight: 700; letter-spacing: 0.02em }

.readouts {
  display: flex;
  flex-wrap: wrap;
  gap: 1rem 3rem;
  color: var(--chalk);
}

.readouts > :first-child { flex: 1 1 24rem }
.readouts > :last-child { flex: 4 1 32rem }

/* A single page of the manual. */
.leaf {
  padding: 1.5rem var(--margin) 2rem;
  border-radius: 4px;
  background: var(--paper);
  box-shadow: var(--page-edges);
}

.leaf > header {
  display: flex;
  flex-wrap: wrap;
  align-items: center;
  justify-content: space-between;
  gap: 0.5rem 1rem;
  margin-bottom: 1rem;
  padding-bottom: 0.4rem;
  border-bottom: 2px solid var(--ink);
}

button.small:not(.ghost) {
  border: 1px solid var(--pen, var(--faded));
  background: #fffcf3;
  color: var(--ink);
}

button.small:not(.ghost):hover { background: var(--pen, var(--faded)); color: var(--paper) }

dialog { background: #fffcf3 }
dialog.by-hand, dialog.fresh-wax { width: 32rem }

/* A table is a slip of white paper, pasted in. */
.slip { padding-inline: 0.75rem; border: 1px solid var(--rule); background: var(--background) }

.footnote { margin: 0.75rem 0 0; font-style: italic; color: var(--faded) }

@media print {
  :root {
    --bench: white;
    --paper: white;
    --chalk: var(--ink);
    --bright-bronze: var(--bronze);
    --page-edges: none;
    --margin: 0.6rem;
    font-size: 10px;
  }

  .screen-only, .tools, [role="tablist"], .readouts button, .entry button { display: none !important }
}
