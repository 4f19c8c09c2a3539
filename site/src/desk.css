/* style.css resizes these for a sideways phone. */

.desk {
  --table-height: clamp(256px, 37dvh, 360px);
  display: grid;
  grid-template-columns: 1fr auto;
  gap: 8px 16px;
}

/* Its height is fixed, so that the table never moves under the pointer. */
.advice {
  grid-column: 1 / -1;
  display: flex;
  gap: 12px;
  align-items: center;
  height: 5.4rem;
  padding-bottom: 6px;
  border-bottom: 1px dashed #cfc3a5;
}

h2 {
  flex: none;
  display: grid;
  place-content: center;
  width: 2.9rem;
  height: 2.9rem;
  border: 3px solid var(--gold);
  border-radius: 8px;
  font: 700 1.1rem var(--font-sans);
}

p { flex: 1; max-height: 100%; overflow-y: auto; font-size: 0.95rem; line-height: 1.3 }

.advice button { flex: none; touch-action: manipulation }

.tools {
  display: flex;
  flex-direction: column;
  gap: 4px;
  width: 7.6rem;
  padding-top: 15px;
}

.hint { margin-top: auto }
.tools button { justify-content: start; touch-action: manipulation }
.tools button[aria-pressed="true"] { background: var(--ink); color: white }

@media (max-width: 640px) {
  .desk { --table-height: 240px; grid-template-columns: minmax(0, 1fr); gap: 4px }
  .advice { gap: 8px; height: 4.1rem; padding-bottom: 2px }
  h2 { width: 2.3rem; height: 2.3rem; font-size: 0.9rem }
  p { font-size: 0.8rem; line-height: 1.2 }
  .advice button { padding-inline: 8px; font-size: 0.8rem }
  .tools { flex-direction: row; gap: 2px; width: auto; padding-top: 2px }
  .tools button { flex: 1; flex-direction: column; gap: 1px; height: auto; padding: 4px 0; font-size: 0.72rem }
  .hint { margin-top: 0 }
}
