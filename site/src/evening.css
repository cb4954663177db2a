.when { margin: 0; color: var(--muted-foreground); font-weight: 700; }
h2 { margin: 0; font-size: 1.6rem; }

.news { display: grid; gap: 0.5rem; margin: 1rem 0; padding: 0; list-style: none; }
.news li { display: flex; align-items: center; gap: 0.7rem; margin: 0; }
.news p { flex: 1; margin: 0; }
.picture { font-size: 1.6rem; }
button { width: 100%; min-height: 2.75rem; }
