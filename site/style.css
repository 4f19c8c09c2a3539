@import "stet/look";

@palette { color: #17656f; gray: warm }

:root {
  --font-heading: "Iowan Old Style", Palatino, Georgia, "Times New Roman", serif;
  --ink: #17303a;
  --paper: #fffaf0;
  --depth-tint: #ffe08a;
  --speed-tint: #ffc9c2;
  --picture-radius: 14px;
}

body, main { background: #f1e9d6; color: var(--ink) }

main {
  display: grid;
  grid-template:
    "header header" auto
    "board section" minmax(130px, 1fr)
    "board sheet" auto
    / minmax(0, 6fr) minmax(420px, 5fr);
  gap: 12px 14px;
  height: 100dvh;
  min-height: 610px;
  max-width: 1700px;
  margin-inline: auto;
  padding: 12px 16px 16px;
}

main.finished { grid-template-columns: minmax(0, 4fr) minmax(420px, 7fr) }

main > header {
  grid-area: header;
  display: flex;
  gap: 6px;
  align-items: center;
}

h1 { margin-inline-end: auto; font-size: 1.75rem; font-style: italic; letter-spacing: 0 }

dialog { background: var(--paper); color: var(--ink) }
dialog h2 { font-size: 1.5rem }

.picture { position: relative; overflow: hidden; border-radius: var(--picture-radius) }
.picture canvas { position: absolute; inset: 0; width: 100%; height: 100% }

.sheet {
  grid-area: sheet;
  padding: 8px 16px 14px;
  border: 1px solid #ddd1b3;
  border-radius: var(--picture-radius);
  background: var(--paper);
}
