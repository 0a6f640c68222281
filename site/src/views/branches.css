.branches { flex: 1; min-height: 0; padding: 0 8px 8px; border: 0; background: none; font: inherit }
.branch { display: flex; flex: 1; align-items: center; gap: 8px; min-width: 0; min-height: 30px }
.branch > :global(svg) { flex: none; width: 22px; height: 14px; color: var(--line) }

.tile {
  display: grid;
  flex: none;
  place-items: center;
  width: 22px;
  height: 22px;
  border-radius: 7px;
  background: var(--line);
  color: var(--sheet);
}

.tile :global(svg) { width: 14px; height: 14px }
.label { flex: 1; min-width: 0; overflow: hidden; text-overflow: ellipsis; white-space: nowrap }
.name { margin-right: 4px }
.way { color: var(--line); font-size: 0.8rem }
.length { color: var(--muted-foreground); font-size: 0.8rem; font-variant-numeric: tabular-nums }
.stale :global(.meter) { opacity: 0.45; transition: opacity 0.2s 0.3s }
.queued { flex: none; box-sizing: border-box; width: 14px; height: 14px; margin: 4px; border: 4px solid var(--line); border-radius: 50% }

@media (max-width: 32rem) {
  .length, .way { display: none }
}
