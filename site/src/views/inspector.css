.inspector {
  display: grid;
  flex: none;
  grid-template-columns: minmax(0, 1fr);
  align-content: start;
  gap: 8px;
  min-height: 12rem;
  max-height: 50%;
  overflow-y: auto;
  padding: 12px 20px;
  border-top: 3px solid var(--line);
  background: color-mix(in srgb, var(--line) 6%, var(--sheet));
}

header { display: flex; align-items: start; gap: 2px }
hgroup { display: flex; flex: 1; flex-wrap: wrap; align-items: baseline; gap: 0 10px; min-width: 0 }
hgroup p { margin: 0; overflow-wrap: anywhere }
h3 { font-size: 1.15rem; overflow-wrap: anywhere }

@media (max-width: 32rem) {
  .inspector { padding-inline: 12px }

  /* Squeezed in beside the buttons, a long title would push Play first out of sight. */
  header { flex-wrap: wrap; justify-content: end }
  hgroup { flex-basis: auto }
}
