/* style.css resizes these for a sideways phone. */

figure { grid-area: section; margin: 0; background: var(--sky) }

figcaption {
  position: absolute;
  top: 10px;
  left: 50%;
  translate: -50%;
  margin: 0;
  padding: 3px 14px;
  border-radius: 1rem;
  background: #fffaf0e6;
  color: var(--ink);
  font-size: 1rem;
  font-weight: 700;
  white-space: nowrap;
}
