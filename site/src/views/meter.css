.meter { display: flex; flex: none; align-items: center; width: var(--meter-width); font-size: 0.75rem }
.bar { flex: 1; height: 6px; overflow: hidden; border-radius: 3px; background: var(--border) }
.bar span { display: block; height: 100%; border-radius: 3px; background: var(--line); transition: width 0.3s }
.figure { width: 2.4rem; color: var(--muted-foreground); font-variant-numeric: tabular-nums; text-align: right }

.flag {
  flex: 1;
  border-radius: 6px;
  background: light-dark(#fde7b0, #54410f);
  color: light-dark(#6b4700, #ffdf8f);
  font-weight: 600;
  line-height: 20px;
  text-align: center;
}

.never { background: light-dark(#fbdcd6, #5a241b); color: light-dark(#952310, #ffb9ab) }
