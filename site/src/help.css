.stack { --gap: 12px }

h2 { outline: none }

ol { margin: 0; padding-inline-start: 1.3em }

.legend { display: flex; gap: 14px; align-items: baseline; justify-content: center; font-size: 1.3rem }
.legend span { display: grid; gap: 3px; justify-items: center; font-size: 0.8rem }

b { padding: 2px 12px; background: white; box-shadow: 0 1px 2px #0b202a77; font-size: 1.4rem; rotate: -2deg }
.depth { background: var(--depth-tint) }
.speed { background: var(--speed-tint); rotate: 3deg }
