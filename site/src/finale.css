/* style.css resizes these for a sideways phone. */

section.sheet { display: grid; gap: 8px; padding: 16px 20px }

h2 { font: italic 700 1.6rem var(--font-heading); outline: none }

p { font-size: 0.95rem }
p:has(+ p) { margin-bottom: 0 }
p + p { margin-top: 0; font-weight: 600 }
