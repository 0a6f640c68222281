.row { align-items: center; gap: 8px 24px }
.destination { display: flex; flex: 1 1 16rem; align-items: center; gap: 10px; min-width: 0 }
.destination select { flex: 1; min-width: 0 }
.files { max-height: 8rem; overflow-y: auto; overflow-wrap: anywhere }
