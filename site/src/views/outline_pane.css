.outline-pane { --meter-width: 6.5rem }
header { display: flex; flex-wrap: wrap; align-items: center; gap: 8px; padding: 16px 14px 8px 20px }
h2 { flex: 1; margin: 0; font: 1.25rem var(--font-heading) }
.alert { margin: 0 20px 8px }

.legend {
  display: flex;
  align-items: end;
  gap: 12px;
  padding: 0 16px 4px 20px;
  color: var(--muted-foreground);
  font-size: 0.8rem;
}

.hint { flex: 1 }
.hint button { font-size: inherit }
.meter-title { flex: none; width: var(--meter-width); cursor: help }

@media (max-width: 32rem) {
  .outline-pane { --meter-width: 5.75rem }
  header { padding: 10px 8px 6px 12px }
  header > :last-child { margin-left: auto }
  h2 { display: none }
  .legend { padding-left: 12px }
}
