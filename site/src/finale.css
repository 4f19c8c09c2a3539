section.sheet { display: grid; gap: 8px; padding: 16px 20px }

h2 { font: italic 700 1.6rem var(--font-heading); outline: none }

p { font-size: 0.95rem }
p:has(+ p) { margin-bottom: 0 }
p + p { margin-top: 0; font-weight: 600 }

@media (orientation: landscape) and (min-width: 560px) and (max-width: 1000px) and (max-height: 500px) {
  section.sheet { gap: 4px; padding: 6px 8px 8px }
  h2 { margin: 0; font-size: 1.1rem }
  p { margin: 0; font-size: 0.78rem; line-height: 1.2 }
  .row { --gap: 4px }
  button { height: 32px; min-height: 0; padding-inline: 8px; font-size: 0.8rem }
}
