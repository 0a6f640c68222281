.earlier { margin: 0; overflow-wrap: anywhere }
.earlier strong { margin-right: 6px }
.earlier :global(ol) { margin: 0 0 10px }
.earlier button { margin-bottom: 12px }
footer { display: flex; align-items: center; justify-content: space-between; gap: 12px; margin-top: 16px }
