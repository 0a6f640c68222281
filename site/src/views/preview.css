.heading { font-weight: 600 }
.unread div { min-width: 0 }
.unread-line { overflow: hidden; text-overflow: ellipsis; white-space: nowrap }
.preview :global(table) { min-width: 0 !important }
