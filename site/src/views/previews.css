.preview { max-height: 14rem; padding-inline: 0.6rem; border: 1px solid var(--rule); background: white }

.sculptures { display: flex; flex-wrap: wrap; gap: 0.3rem; margin: 0; padding: 0; list-style: none }
.sculptures li { margin: 0; padding: 0.1rem 0.5rem; border: 1px solid var(--rule); background: var(--paper); overflow-wrap: anywhere }

.problems {
  max-height: 8rem;
  margin: 0;
  padding: 0.5rem 0.75rem;
  overflow: auto;
  background: #ad322214;
  list-style: none;
  color: var(--wax);
}
