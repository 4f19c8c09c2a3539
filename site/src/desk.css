.desk {
  --table-height: clamp(256px, 37dvh, 360px);
  display: grid;
  grid-template-columns: 1fr auto;
  gap: 8px 16px;
}

/* Its height is fixed, so that the table never moves under the pointer. */
.advice {
  grid-column: 1 / -1;
  display: flex;
  gap: 12px;
  align-items: center;
  height: 5.4rem;
  padding-bottom: 6px;
  border-bottom: 1px dashed #cfc3a5;
}

h2 {
  flex: none;
  display: grid;
  place-content: center;
  width: 2.9rem;
  height: 2.9rem;
  border: 3px solid #ffc933;
  border-radius: 8px;
  font: 700 1.1rem var(--font-sans);
}

p { flex: 1; max-height: 100%; overflow-y: auto; font-size: 0.95rem; line-height: 1.3 }

.tools {
  display: flex;
  flex-direction: column;
  gap: 4px;
  width: 7.6rem;
  padding-top: 15px;
}

.hint { margin-top: auto }
.tools button { justify-content: start; touch-action: manipulation }
.tools button[aria-pressed="true"] { background: var(--ink); color: white }
