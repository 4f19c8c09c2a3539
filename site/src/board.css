.board { grid-area: board; container-type: size; background: var(--grass) }

/* This leaves room for the posts on the left, the gauges on the right and the sign above. */
#cells {
  --cell: min(100cqw / (var(--columns) + 1.3), 100cqh / (var(--rows) + 0.8), 160px);
  position: absolute;
  left: calc(50% - var(--cell) * (var(--columns) / 2 + 0.23));
  top: calc(50% - var(--cell) * (var(--rows) / 2 - 0.11));
  display: grid;
  grid-template: repeat(var(--rows), var(--cell)) / repeat(var(--columns), var(--cell));
}

#cells button {
  width: 100%;
  height: 100%;
  min-width: 0;
  min-height: 0;
  border-radius: 8%;
  background: none;
  cursor: pointer;
  touch-action: manipulation;
}

@media (hover: hover) {
  #cells button:hover { background: #ffffff24 }
}
