#order { outline: none }
h3 { margin: 0 0 0.4rem; font-size: 1.05rem; color: var(--edge) }
ul { margin: 0; padding-left: 1.2rem }
.tick { display: flex; align-items: center; gap: 0.6rem; font: inherit }

/* Each has a border and not just a tint, so that it stays apart in print. */
.shortfalls, .to-cancel, .already-ordered { margin-top: 1rem; padding: 0.75rem 1rem; border: 2px solid var(--edge) }
.shortfalls { --edge: var(--pencil); border-style: dashed; break-inside: avoid }
.to-cancel { --edge: var(--wax) }
.already-ordered { --edge: var(--faded); border-style: dotted }
