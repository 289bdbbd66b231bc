/* It has a border and not just a tint, so that it stays apart in print. */
.shortfalls { margin-top: 1rem; padding: 0.75rem 1rem; border: 2px dashed var(--pencil); break-inside: avoid }
h3 { margin: 0 0 0.4rem; font-size: 1.05rem; color: var(--pencil) }
ul { margin: 0; padding-left: 1.2rem }
