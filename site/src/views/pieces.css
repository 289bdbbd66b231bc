.piece {
  display: grid;
  align-items: center;
  gap: 0.6rem;
  min-height: 2.6rem;
  font-variant-numeric: lining-nums tabular-nums;
}

.wax, .wax-titles { grid-template-columns: minmax(2.6rem, auto) minmax(0, 1fr) 4.4rem 4.8rem }
.casting, .casting-titles { grid-template-columns: minmax(1.7rem, auto) minmax(0, 1fr) 4.8rem 3.6rem }
.piece > :nth-child(n + 3) { text-align: right; white-space: nowrap }

.titles {
  min-height: 1.8rem;
  font: var(--label);
  letter-spacing: 0.08em;
  text-transform: uppercase;
  color: var(--faded);
}

.name { padding-block: 0.2rem; line-height: 1.15; overflow-wrap: anywhere }
.name small { font-size: 0.85rem; font-style: italic; color: var(--faded) }
.predicted, .deviation { color: var(--faded) }
.deviation { font-size: 0.9em }
.deviation.off { font-weight: 700; color: var(--wax) }
.bench-number { font: 700 1.1rem var(--font-heading) }

.tag {
  display: inline-block;
  min-width: 2.6rem;
  padding: 0.15rem 0.3rem;
  border: 1px solid var(--ink);
  border-radius: 2px;
  font: 700 0.8rem/1.2 var(--stamped);
  text-align: center;
}

.tag.blank {
  border: 1px dashed var(--faded);
  font: italic 0.8rem/1.2 var(--font-sans);
  color: var(--faded);
}

.version { padding: 0 0.35rem; border: 1px solid; border-radius: 1rem; font: var(--label); white-space: nowrap; color: var(--plum) }
.replaced, .replaced .version { color: var(--faded) }
.replaced .weight, .replaced .predicted { text-decoration: line-through }
