/* Notices can be of any height, so the pane scrolls sooner than squeeze the queue. */
.queue-pane { overflow-y: auto }
.scrolls { min-height: 55dvh }

.trip { display: grid; gap: 10px; padding: 16px 20px 8px }
.queue-tabs { flex: none; padding-inline: 20px }
.scrolls > :global([role="tabpanel"]) { margin: 0; padding: 0 }

@media (max-width: 32rem) {
  .trip { padding: 12px 12px 4px }
  .scrolls { padding-inline: 0 12px }
  .scrolls :global(:is(.earlier, footer, .empty)) { margin-left: 12px }
  .row button { flex: 1 1 auto }
  .row .primary { flex-basis: 100% }
}
