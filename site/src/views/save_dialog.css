.stack { grid-template-columns: minmax(0, 1fr) }

.omissions {
  max-height: 45dvh;
  margin: 0;
  padding-block: 6px;
  overflow-y: auto;
  border-block: 1px solid var(--border);
  overflow-wrap: anywhere;
}
