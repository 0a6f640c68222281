@import "stet/look";

@palette { color: #b8402a; gray: warm; buttons: ink }

:root {
  --radius: 10px;
  --font-heading: "Iowan Old Style", "Palatino Linotype", Palatino, Georgia, serif;
  --paper: light-dark(#f6f1e9, #151211);
  --sheet: light-dark(#fffdf9, #201c1a);
}

body { background: var(--paper) }

/* Each folder at the top of the outline has a color, which is dark enough to read as text. */
.line-0 { --line: light-dark(#6b625b, #b3a89f) }
.line-1 { --line: light-dark(#c92f63, #ff86ab) }
.line-2 { --line: light-dark(#1d68c4, #7db4ff) }
.line-3 { --line: light-dark(#7a45c4, #bd9bff) }
.line-4 { --line: light-dark(#1a7a48, #62cf93) }
.line-5 { --line: light-dark(#b3540a, #ffab5e) }
.line-6 { --line: light-dark(#0b7784, #58cbd8) }
.line-7 { --line: light-dark(#a8329c, #f092e4) }
.line-8 { --line: light-dark(#6d7210, #c3c95a) }

.app {
  display: grid;
  grid-template-rows: auto minmax(0, 1fr);
  grid-template-columns: minmax(0, 1fr);
  gap: 12px;
  max-width: 92rem;
  height: 100dvh;
  min-height: 38rem;
  margin-inline: auto;
  padding: 12px 20px 20px;
}

.masthead { display: flex; align-items: center; gap: 4px }
.masthead hgroup { display: flex; flex: 1; flex-wrap: wrap; align-items: baseline; gap: 0 14px }
.masthead h1 { font-size: 1.6rem }
.masthead p { margin: 0 }
:is(.pane, dialog) p { margin-block: 0 }

.app > main {
  display: grid;
  grid-template-columns: minmax(0, 1fr) minmax(0, 1fr);
  gap: 16px;
}

.pane {
  display: flex;
  flex-direction: column;
  min-height: 0;
  overflow: hidden;
  border: 1px solid var(--border);
  border-radius: 14px;
  background: var(--sheet);
}

.scrolls { flex: 1; min-height: 0; overflow-y: auto; padding: 12px 20px 20px }

.side-switch { display: none }

@media (max-width: 60rem) {
  .app { grid-template-rows: auto auto minmax(0, 1fr); gap: 8px; padding: 8px }
  .app > main { grid-template-columns: minmax(0, 1fr) }
  .masthead h1 { font-size: 1.3rem }
  .masthead p, .shows-queue .outline-pane, .shows-outline .queue-pane { display: none }
  .side-switch { display: flex; width: 100% }
  .side-switch button { flex: 1 }

  /* The whole page scrolls, so that the queue can have all of a phone's screen. */
  .app:has(> .shows-queue) { height: auto; min-height: 100dvh }
}

dialog.roomy { width: min(46rem, 100vw - 1.5rem); max-width: none }
dialog form { grid-template-columns: minmax(0, 1fr); max-width: none }

.outline-text {
  height: 11rem;
  font-family: ui-monospace, Menlo, Consolas, monospace;
  white-space: pre;
  field-sizing: fixed;
}
