header, footer { display: flex; align-items: center; justify-content: space-between; gap: 1rem; }
h2, h3, p, ul, li { margin: 0; }
h2 { font-size: 1.6rem; }
h3 { color: #6b6247; font: 700 0.72rem/2 var(--font-sans); letter-spacing: 0.08em; text-transform: uppercase; }
#seen, #forecast { font-weight: 700; }

.lists {
  flex: 1;
  display: grid;
  grid-template-columns: repeat(auto-fit, minmax(11.5rem, 1fr));
  align-content: start;
  gap: 0.5rem 1.25rem;
  overflow-y: auto;
}

ul { padding: 0; list-style: none; }
li button { display: flex; align-items: baseline; justify-content: start; gap: 0.45rem; width: 100%; padding: 0.2rem 0; line-height: 1.25; text-align: start; outline-offset: -2px; }
li strong { color: var(--ink); }
li:hover strong { text-decoration: underline; }
.words, #forecast { color: #b3202f; }
.fine .words, #forecast.fine { color: #0b7346; }

footer { padding-top: 0.7rem; border-top: 2px dashed #e6dbb8; }
footer :global(button) { flex: none; min-height: 2.75rem; padding-inline: 1.25rem; border: 2px solid var(--primary); font-weight: 700; }
