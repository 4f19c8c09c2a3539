figure { grid-area: section; margin: 0; background: #bfe0e4 }

figcaption {
  position: absolute;
  top: 10px;
  left: 50%;
  translate: -50%;
  margin: 0;
  padding: 3px 14px;
  border-radius: 1rem;
  background: #fffaf0e6;
  color: var(--ink);
  font-size: 1rem;
  font-weight: 700;
  white-space: nowrap;
}

@media (orientation: landscape) and (min-width: 560px) and (max-width: 1000px) and (max-height: 500px) {
  figcaption { top: 4px; padding: 1px 10px; font-size: 0.8rem }
}
