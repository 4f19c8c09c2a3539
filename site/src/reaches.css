.reaches { width: 34rem }

header { display: grid; grid-template-columns: 1fr auto; align-items: center; gap: 0 8px; margin: 0 }
h2 { margin: 0 }

/* It has its line before it has words, so that the reaches don't move under the pointer. */
#copied { grid-column: 1 / -1; min-height: 1lh; margin: 0; font-size: 0.8rem; text-align: end }

ol { margin: 0 0 12px; padding: 0; list-style: none }

li { position: relative; display: flex; gap: 6px; align-items: center; margin: 0; padding: 2px 0 2px 34px }

/* The river runs down the side of the list, and widens as it goes. */
li::before,
li::after {
  content: "";
  position: absolute;
  left: 13px;
  translate: -50% -50%;
  top: 50%;
}

li::before {
  width: calc(var(--width) * 4px - 6px);
  height: calc(100% + 12px);
  border-radius: 12px;
  background: var(--water);
}

li::after {
  width: 14px;
  height: 14px;
  border: 2px solid var(--ink);
  border-radius: 50%;
  background: var(--paper);
}

li.surveyed::after { background: var(--gold) }

li .plain {
  flex: 1;
  display: flex;
  flex-wrap: wrap;
  justify-content: space-between;
  gap: 0 10px;
  min-width: 0;
  align-items: baseline;
  padding: 8px 12px;
  border-radius: 10px;
  text-align: start;
}

li .plain:hover,
li .plain[aria-current="true"] { background: var(--shallows) }

strong { font: 700 1.15rem var(--font-heading) }
.blurb { min-width: 65%; font-size: 0.9rem }

@media (max-width: 480px) {
  .reaches { padding-inline: 12px }
  li { padding-left: 28px }
  li .plain { padding: 6px 8px }
  .blurb { font-size: 0.8rem; line-height: 1.25 }
}
