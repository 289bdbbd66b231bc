.preview { max-height: 14rem; padding-inline: 0.6rem; border: 1px solid var(--rule); background: white }

.problems {
  max-height: 8rem;
  margin: 0;
  padding: 0.5rem 0.75rem;
  overflow: auto;
  background: #ad322214;
  list-style: none;
  color: var(--wax);
}
