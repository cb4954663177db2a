.summary { flex: 1; display: grid; place-content: space-evenly stretch; justify-items: center; gap: 0.4rem; overflow-y: auto; text-align: center; }
h2, p, dl, dd { margin: 0; }
h2 { font-size: 1.6rem; }

.stars { color: #e6dbb8; font-size: 2.8rem; line-height: 1; }
.earned { color: #f0a81c; }

dl { display: flex; justify-content: space-evenly; width: 100%; }
dt { color: #6b6247; font-size: 0.8rem; }
dd { font-size: 1.6rem; font-weight: 700; line-height: 1.2; }
.row :global(button) { min-height: 2.75rem; }
#helped { color: var(--plan); font-weight: 700; }
