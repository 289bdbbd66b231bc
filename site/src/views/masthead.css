header {
  display: flex;
  flex-wrap: wrap;
  align-items: center;
  justify-content: space-between;
  gap: 0.75rem;
  color: var(--chalk);
}

hgroup { display: flex; flex-flow: row wrap; align-items: baseline; gap: 0 1rem }
hgroup p { margin: 0; font-style: italic; color: inherit; opacity: 0.8 }
h1 { font-size: 2.1rem; letter-spacing: 0.06em; text-transform: uppercase }
h1 i { font: italic 0.8em var(--font-sans); text-transform: none; color: var(--bright-bronze) }

.tools { display: flex; flex-wrap: wrap; gap: 0.35rem }
button { border: 1px solid #5a635f; background: none; color: var(--chalk) }
button:enabled:hover { background: #fff2 }
