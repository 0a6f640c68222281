.trip-length { display: flex; flex-wrap: wrap; align-items: center; gap: 8px 20px }
.trip-length label { display: flex; align-items: baseline; gap: 8px; font: 1.25rem var(--font-heading) }
.trip-length label input { width: 3.75rem; font: inherit; font-weight: 700; text-align: center }
.trip-length input[type="range"] { flex: 1 1 9rem; width: auto }

.trip-bar { display: flex; height: 22px }

.trip-bar::after {
  content: "";
  flex: 1;
  border-radius: 11px;
  background: repeating-linear-gradient(120deg, var(--border) 0 2px, transparent 2px 7px);
}

.leg {
  display: flex;
  overflow: hidden;
  border-radius: 11px;
  outline: 1.5px solid var(--sheet);
  background: var(--line);
  transition: width 0.25s;
}

.leg span + span { border-left: 2px dotted var(--sheet) }
.trip-total { display: flex; justify-content: space-between; font-variant-numeric: tabular-nums }
