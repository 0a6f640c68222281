.segmented { display: flex; width: 100% }
.segmented button { flex: 1 1 auto }
.segmented button[aria-pressed="true"] :global(svg) { color: var(--line) }
.meaning { display: flex; align-items: center; gap: 6px; min-height: 28px }
.meaning p { flex: 1; color: var(--muted-foreground) }

@media (max-width: 32rem) {
  .segmented button { flex-direction: column; gap: 2px; height: auto; padding: 6px 2px; font-size: 0.75rem }
}
