.trip { display: grid; gap: 10px; padding: 16px 20px 8px }
.queue-tabs { flex: none; padding-inline: 20px }
.scrolls > :global([role="tabpanel"]) { margin: 0; padding: 0 }
