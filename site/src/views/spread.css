/* The filters stick up from the book like index tabs. */
.thumb-index { gap: 3px; margin: 0; padding: 0 0 0 0.6rem; border: 0; box-shadow: none }

.thumb-index :global([role="tab"]) {
  margin: 0;
  padding: 0.3rem clamp(0.5rem, 2vw, 1.1rem);
  border: 0;
  border-radius: 6px 6px 0 0;
  background: #414a47;
  box-shadow: none;
  color: var(--chalk);
}

.thumb-index :global([aria-selected="true"]) { background: var(--paper); color: var(--ink) }

/* The shading down the middle is the book's spine. */
.spread {
  --gutter: 7rem;
  --controls: 8.6rem;
  margin: 0;
  padding: 1.5rem var(--margin) 2.5rem;
  border-radius: 4px;
  background:
    linear-gradient(90deg, #0000 calc(50% - 4rem), #5a3c1410 calc(50% - 1rem), #5a3c1440 50%,
      #5a3c1414 calc(50% + 2px), #0000 calc(50% + 3rem)),
    var(--paper);
  box-shadow: var(--page-edges);
}

.page-heads { display: grid; grid-template-columns: 1fr 1fr; gap: 0 var(--gutter) }

.page-heads > div {
  display: flex;
  flex-wrap: wrap;
  align-content: space-between;
  align-items: baseline;
  justify-content: space-between;
}

.nothing { margin: 2rem 0 0; font-style: italic }
.total { margin: 0; font-style: italic; color: var(--faded) }

.column-titles {
  width: 100%;
  margin-top: 0.4rem;
  border-top: 2px solid var(--ink);
  border-bottom: 1px solid var(--ink);
}

.recto .column-titles { padding-right: var(--controls) }

h3 {
  margin: 1.1rem 0 0.25rem;
  font: 700 0.95rem var(--font-heading);
  letter-spacing: 0.12em;
  text-transform: uppercase;
  overflow-wrap: anywhere;
}

ul { margin: 0; padding: 0; list-style: none }

@media screen and (width < 60rem) {
  .spread { background: var(--paper) }
  .page-heads { grid-template-columns: 1fr; gap: 0.8rem }
  .recto .column-titles { padding-right: 0 }
}
