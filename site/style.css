@import "stet/look";

@palette { color: #17656f; gray: warm }

:root {
  --font-heading: "Iowan Old Style", Palatino, Georgia, "Times New Roman", serif;
  --secondary: light-dark(#f6e9c8, #221f18);
  --picture-radius: 14px;
  --paper-edge: #ddd1b3;
  --shallows: #d9efea;

  /* The canvases have these too, by the same names, in src/drawing/pen.stet. */
  --ink: #17303a;
  --paper: #fffaf0;
  --gold: #ffc933;
  --depth-tint: #ffe08a;
  --speed-tint: #ffc9c2;
  --grass: #5b7c43;
  --water: #5fb3ae;
  --sky: #bfe0e4;
}

body, main { background: #f1e9d6; color: var(--ink) }

main {
  display: grid;
  grid-template:
    "header header" auto
    "board section" minmax(130px, 1fr)
    "board sheet" auto
    / minmax(0, 6fr) minmax(420px, 5fr);
  gap: 12px 14px;
  height: 100dvh;
  min-height: 610px;
  max-width: 1700px;
  margin-inline: auto;
  padding: 12px 16px 16px;
}

main.finished { grid-template-columns: minmax(0, 4fr) minmax(420px, 7fr) }

main > header {
  grid-area: header;
  display: flex;
  gap: 6px;
  align-items: center;
}

main > header > button { flex: none }
#reach { background: var(--paper); box-shadow: inset 0 0 0 1px var(--paper-edge) }

hgroup { display: block; margin-inline-end: auto }
hgroup p { margin: 0; color: #4d5c5c; font-size: 0.875rem }

h1 { margin: 0; font-size: 1.75rem; font-style: italic; line-height: 1.1; letter-spacing: 0 }

dialog { background: var(--paper); color: var(--ink) }
dialog h2 { font: italic 700 1.5rem var(--font-heading) }

.picture { position: relative; overflow: hidden; border-radius: var(--picture-radius) }
.picture canvas { position: absolute; inset: 0; width: 100%; height: 100% }

.sheet {
  grid-area: sheet;
  padding: 8px 16px 14px;
  border: 1px solid var(--paper-edge);
  border-radius: var(--picture-radius);
  background: var(--paper);
}

/* In one column, the table stays next to the board, and the cross section waits below until the end. */
@media (max-width: 640px), (max-width: 900px) and (orientation: portrait) {
  main {
    grid-template:
      "header" auto
      "board" max(100dvh - 425px, 330px)
      "sheet" auto
      "section" 58vw
      / minmax(0, 1fr);
    gap: 6px;
    height: auto;
    padding: 6px;
  }

  main.finished {
    grid-template: "header" auto "section" 72vw "sheet" auto "board" 100vw / minmax(0, 1fr);
  }

  main > header { gap: 0 }
  main > header > button { padding-inline: 9px }
  #reach svg:first-child, hgroup p { display: none }
  #reach.long { max-width: 9.5rem; font-size: 0.8rem; line-height: 1.1; white-space: normal }
  h1 { padding-inline: 4px; font-size: 1.05rem; line-height: 1 }
  .sheet { padding: 4px 8px 6px }
}

/* On a sideways phone the board has the window's whole height, and the header moves over the table.
   A narrower window has no room for a board beside the table, so it keeps to one column.

   A media query can't be named, so every view's rules for this layout are here. Their own sheets come
   later, so each selector needs one more part than the one that it overrides. */
@media (orientation: landscape) and (min-width: 560px) and (max-width: 1000px) and (max-height: 500px) {
  main {
    grid-template:
      "board header" 34px
      "board sheet" max(100dvh - 46px, 274px)
      "section section" 80dvh
      / minmax(0, 1fr) minmax(340px, 1.1fr);
    gap: 4px;
    height: auto;
    min-height: 0;
    padding: 4px;
  }

  main.finished {
    grid-template:
      "board header" 34px
      "board section" minmax(100px, 1fr)
      "board sheet" auto
      / minmax(0, 1fr) minmax(340px, 1.1fr);
    height: 100dvh;
  }

  main > header { gap: 0 }
  main > header > button { height: 34px; min-height: 0; padding-inline: 9px; font-size: 0.85rem }
  #reach svg:first-child, hgroup p, main > header .wide-only { display: none }
  #reach.long { max-width: 9.5rem; font-size: 0.8rem; line-height: 1.1; white-space: normal }
  hgroup { max-height: 100%; overflow: hidden }
  h1 { padding-inline: 4px; font-size: 0.95rem; line-height: 1.1 }
  .sheet { padding: 2px 6px 6px }

  figure figcaption { top: 4px; padding: 1px 10px; font-size: 0.8rem }

  /* The table has room for its rows first, and the words have the rest. */
  main .desk {
    --table-height: clamp(210px, 100dvh - 142px, 290px);
    grid-template: minmax(0, 1fr) auto / minmax(0, 1fr) auto;
    gap: 2px 6px;
  }

  .desk .advice { gap: 8px; height: auto; padding-bottom: 0 }
  .desk h2 { width: 2.1rem; height: 2.1rem; margin: 0; font-size: 0.85rem }
  .desk p { margin: 0; font-size: 0.78rem; line-height: 1.2 }
  .desk .advice button { padding-inline: 8px; font-size: 0.8rem }
  .desk .pairs { gap: 2px; font-size: calc(1.3rem - var(--limit) * 0.06rem) }
  .desk .tools { flex-direction: column; gap: 2px; width: 5.4rem; padding-top: 2px }

  .desk .tools button {
    flex: 1;
    flex-direction: row;
    gap: 4px;
    height: auto;
    min-height: 0;
    padding: 0 5px;
    font-size: 0.72rem;
  }

  .finale.sheet { gap: 4px; padding: 6px 8px 8px }
  .finale h2 { margin: 0; font-size: 1.1rem }
  .finale p { margin: 0; font-size: 0.78rem; line-height: 1.2 }
  .finale .row { --gap: 4px }
  .finale button { height: 32px; min-height: 0; padding-inline: 8px; font-size: 0.8rem }
}
