.progress { display: flex; flex-wrap: wrap; align-items: center; gap: 0.6rem 1.25rem; outline: none }
.tally { flex: 1 1 11rem }
p { margin: 0.3rem 0 0 }
.ingots { display: flex }
.ingot { flex: 1; height: 1.3rem; background: #4b5451; box-shadow: inset -2px 0 var(--bench) }
.is-sound { background: var(--bright-bronze) }
.is-tied { background: #7ba7df }
.is-suspect { background: #e0a294 }
.is-short, .is-missing { background: #d9523f }

button { border-color: transparent; background: var(--bright-bronze); color: var(--ink) }
button:hover { background: #eabd76 }
