.heading { font-weight: 600 }
.unread div { min-width: 0 }
.unread-line { overflow: hidden; text-overflow: ellipsis; white-space: nowrap }
.preview :global(table) { min-width: 0 !important }
.unread-entries { flex: 1; max-height: 9rem; overflow-y: auto; overflow-wrap: anywhere }
