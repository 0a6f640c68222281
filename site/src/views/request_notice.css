.request { display: flex; align-items: center; gap: 12px }
.request > div { flex: 1; min-width: 0 }
button { flex: none }

/* A long title mustn't push the queue out of sight. */
.asked {
  display: -webkit-box;
  overflow: hidden;
  overflow-wrap: anywhere;
  -webkit-box-orient: vertical;
  -webkit-line-clamp: 3;
}

.hitch { color: var(--muted-foreground) }
