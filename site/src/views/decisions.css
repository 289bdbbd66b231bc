.choice { display: flex; flex-wrap: wrap; align-items: center; gap: 0.4rem; padding-bottom: 0.45rem }
.subject { min-width: 3.9rem; color: var(--pen) }
.option { height: auto; max-width: 100%; white-space: normal }

.stamp {
  padding: 0.1rem 0.4rem;
  border: 2px solid;
  border-radius: 3px;
  font: var(--label);
  letter-spacing: 0.06em;
  text-transform: uppercase;
  white-space: nowrap;
  color: var(--patina);
  rotate: -3deg;
}

.stamp.short { color: var(--wax) }

@media (prefers-reduced-motion: no-preference) {
  .stamp { animation: stamp 0.18s ease-in }
}

@keyframes stamp {
  from { scale: 1.7; opacity: 0 }
}
