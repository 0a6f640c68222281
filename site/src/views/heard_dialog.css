.choices { display: grid; grid-template-columns: repeat(2, minmax(0, 1fr)); gap: 16px; margin-top: 16px }
.choice { display: flex; flex-direction: column; gap: 10px }
.choice button { height: auto; padding-block: 6px; white-space: normal }

.tracks {
  flex: 1;
  max-height: 38dvh;
  overflow-y: auto;
  border-block: 1px solid var(--border);
  overflow-wrap: anywhere;
}

.tracks :global(ol) { margin-block: 6px; padding-inline-start: 2rem }
