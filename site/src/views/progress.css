.progress { display: flex; flex-wrap: wrap; align-items: center; gap: 0.8rem 1.25rem; outline: none }
.tally { display: grid; flex: 1 1 13rem; gap: 0.45rem }
.shelf { display: flex; flex-wrap: wrap; gap: 0.35rem }
p { margin: 0 }
.mold { height: 0.4rem; background: #4b5451 }
.metal { height: 100%; background: var(--bright-bronze); transition: width 0.4s }

.buttons { display: flex; flex-wrap: wrap; gap: 0.45rem }

button {
  flex: 1 1 11rem;
  height: auto;
  border-color: transparent;
  background: var(--bright-bronze);
  white-space: normal;
  color: var(--ink);
}

button:hover { background: #eabd76 }
