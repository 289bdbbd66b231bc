.paste { width: min(72rem, 100vw - 1rem); max-width: none }
form { max-width: none }
.sides { display: grid; grid-template-columns: repeat(auto-fit, minmax(min(22rem, 100%), 1fr)); gap: 1.5rem 2rem }
section { display: flex; flex-direction: column; gap: 0.5rem; min-width: 0 }
.field-head, label { display: flex; align-items: center; justify-content: space-between; gap: 0.5rem }
label { white-space: nowrap }
h3 { margin: 0 }
select { width: 4.5rem }

textarea {
  width: 100%;
  height: 12rem;
  field-sizing: fixed;
  font: 0.85rem/1.5 var(--stamped);
  white-space: pre;
}

footer { align-items: center }
.caution { flex: 1 1 14rem; margin: 0; font-weight: 700; color: var(--wax) }
