.help { width: 32rem; }
h2 { font-size: 1.6rem; outline: none; }
p { margin-block: 0.7rem; color: var(--ink); }
button { width: 100%; min-height: 2.75rem; margin-top: 1rem; }
