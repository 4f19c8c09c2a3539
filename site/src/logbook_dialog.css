/* Only the lines scroll, so the box stays in view however many there are. */
.logbook[open] { display: flex; flex-direction: column; gap: 10px }

header, form { display: flex; flex-direction: row; gap: 8px; margin: 0 }
header { align-items: center; justify-content: space-between }
form > button { align-self: end }
label { flex: 1; min-width: 0 }
h2, p { margin: 0; outline: none }

ul { min-height: 2.75rem; margin: 0 -3px; padding: 3px; overflow-y: auto; list-style: none }
li { display: flex; gap: 6px; align-items: center; margin: 0; padding-block: 1px }
li button { flex: none; min-height: 2.5rem }
li .plain { flex: 1; min-width: 0; padding: 6px 10px; border-radius: 8px; text-align: start }

li .plain:hover,
li .plain[aria-current="true"] { background: var(--shallows) }

@media (max-height: 500px) {
  .logbook[open] { gap: 6px; padding-block: 12px }
}
