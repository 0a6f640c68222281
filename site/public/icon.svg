<svg xmlns="http://www.w3.org/2000/svg" viewBox="0 0 32 32">
  <rect x="2" y="3" width="18" height="7" rx="3.5" fill="#c92f63"/>
  <rect x="8" y="12.5" width="22" height="7" rx="3.5" fill="#7a45c4"/>
  <rect x="14" y="22" width="12" height="7" rx="3.5" fill="#1d68c4"/>
</svg>
