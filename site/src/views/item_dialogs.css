.item-dialog { width: min(36rem, 100vw - 1.5rem); max-width: none }
h2 { overflow-wrap: anywhere }
.stack { --gap: 8px }
