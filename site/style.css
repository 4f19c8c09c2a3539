@import "stet/look";

@palette { color: #17656f; gray: warm }

:root {
  --font-heading: "Iowan Old Style", Palatino, Georgia, "Times New Roman", serif;
  --ink: #17303a;
  --paper: #fffaf0;
  --picture-radius: 14px;
}

body { background: #f3ecdb; color: var(--ink) }

main {
  display: grid;
  grid-template: "header" auto "board" 1fr;
  gap: 12px 16px;
  height: 100dvh;
  padding: 12px 16px 16px;
}
