.route, .terminus { --rail: 4.1rem; --indent: 5.5rem }
.route { margin: 0; padding: 0; list-style: none }
.entry { position: relative; padding: 0 0 10px var(--indent); animation: arrive 0.3s }

/* The rail runs from an entry's first stop down to the next entry's. */
.entry::before {
  content: "";
  position: absolute;
  inset: 0.7rem auto -0.7rem calc(var(--rail) - 2.5px);
  width: 5px;
  background: var(--line);
}

.stop, .terminus { position: relative; display: flex; gap: 12px; line-height: 1.5rem }

.stop::before, .terminus::before {
  content: "";
  position: absolute;
  top: calc(0.75rem - 8px);
  left: calc(var(--rail) - var(--indent) - 8px);
  box-sizing: border-box;
  width: 16px;
  height: 16px;
  border: 4px solid var(--line);
  border-radius: 50%;
  background: var(--sheet);
}

.start, .length { color: var(--muted-foreground); font-size: 0.8rem; font-variant-numeric: tabular-nums }
.start { position: absolute; right: calc(100% + var(--indent) - var(--rail) + 18px) }
.names { flex: 1; min-width: 0; overflow-wrap: anywhere }
.title { margin-right: 4px; font-weight: 600 }
.artist { color: var(--muted-foreground) }

/* A work's stops share one capsule, like the platforms of an interchange. */
.work { position: relative }

.work::before {
  content: "";
  position: absolute;
  inset: 0 auto 0 calc(var(--rail) - var(--indent) - 11px);
  width: 22px;
  border-radius: 11px;
  background: var(--line);
}

.work-name { color: var(--line); font-size: 0.85rem; font-weight: 600; line-height: 1.5rem }

.work-name :global(svg) {
  position: absolute;
  top: 6px;
  left: calc(var(--rail) - var(--indent) - 7px);
  width: 14px;
  height: 14px;
  color: var(--sheet);
}

.why { margin: 0; padding: 0; border: 0; color: var(--muted-foreground); font-size: 0.8rem }
.why button { margin: 6px 12px 0; font-size: inherit }
.why summary { width: fit-content; min-height: 0; padding: 0; font-weight: 400; overflow-wrap: anywhere }
.why summary:hover { color: var(--foreground) }

.why ul {
  display: grid;
  gap: 4px;
  margin: 6px 0 0;
  padding: 10px 12px;
  border-radius: 8px;
  background: color-mix(in srgb, var(--line) 9%, transparent);
  color: var(--foreground);
  list-style: none;
}

.why li { display: flex; gap: 8px; margin: 0 }
.why li :global(svg) { flex: none; margin-top: 2px; color: var(--line) }

.terminus { --line: var(--foreground); margin-left: var(--indent); color: var(--muted-foreground) }
.terminus::before { border-radius: 4px; background: var(--line) }

@keyframes arrive { from { opacity: 0 } }
