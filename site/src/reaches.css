ol { margin: 12px 0; padding: 0; list-style: none }

li { position: relative; margin: 0; padding: 2px 0 2px 34px }

/* The river runs down the side of the list, and widens as it goes. */
li::before,
li::after {
  content: "";
  position: absolute;
  left: 13px;
  translate: -50% -50%;
  top: 50%;
}

li::before {
  width: calc(var(--width) * 4px - 6px);
  height: calc(100% + 12px);
  border-radius: 12px;
  background: #5fb3ae;
}

li::after {
  width: 14px;
  height: 14px;
  border: 2px solid var(--ink);
  border-radius: 50%;
  background: var(--paper);
}

li.surveyed::after { background: #ffc933 }

li button {
  display: grid;
  grid-template-columns: 1fr auto;
  gap: 0 10px;
  align-items: baseline;
  width: 100%;
  padding: 8px 12px;
  border-radius: 10px;
  text-align: start;
}

li button:hover,
li button[aria-current="true"] { background: #d9efea }

strong { font: 700 1.15rem var(--font-heading) }
small, .badge { justify-self: end }
.blurb { font-size: 0.9rem }
.blurb:last-child { grid-column: 1 / -1 }
