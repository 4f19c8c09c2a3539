/* style.css resizes these for a sideways phone. */

.pair-table {
  display: grid;
  grid-template: ". speed" auto "depth pairs" 1fr / auto 1fr;
  gap: 2px;
  height: var(--table-height);
}

.axis {
  font-size: 0.7rem;
  font-weight: 700;
  line-height: 1.2;
  letter-spacing: 0.14em;
  text-align: center;
  text-transform: uppercase;
}

.axis.speed { grid-area: speed; color: #a1392c }
.axis.depth { grid-area: depth; color: #7d5c00; writing-mode: vertical-rl; rotate: 180deg }

.pairs {
  grid-area: pairs;
  display: grid;
  grid-template-columns: 1fr repeat(var(--limit), 1fr);
  grid-auto-rows: minmax(0, 1fr);
  gap: 3px;
  min-height: 0;
  font-size: calc(1.45rem - var(--limit) * 0.07rem);
}

.pairs > * {
  display: grid;
  place-content: center;
  min-width: 0;
  min-height: 0;
  border-radius: 6px;
  font: inherit;
  font-weight: 700;
  line-height: 1;
  color: var(--ink);
  opacity: 1;
  touch-action: manipulation;
}

.pairs .depth { background: var(--depth-tint) }
.pairs .speed { background: var(--speed-tint) }
.pairs .known { box-shadow: inset 0 0 0 2px var(--ink) }

.pairs .pair { background: var(--shallows); border: 1px solid #6aaaa5 }
.pairs .pair:disabled { background: #f6f0e2; border-color: transparent; color: #958e7c; font-weight: 400 }
.pairs .pair.pencilled { background: white; border: 2px dashed var(--ink); font-style: italic }
.pairs .pair.inked { background: var(--ink); border-color: var(--ink); color: white; font-weight: 700 }

@media (hover: hover) {
  .pairs button:enabled:hover { box-shadow: 0 0 0 2px var(--primary) }
}
