.toolbar {
  display: flex;
  flex-wrap: wrap;
  align-items: center;
  gap: 0.4rem;
  padding: 0.5rem 0.75rem 0.5rem 1rem;
  border-radius: 16px;
  background: var(--dusk);
}

/* There's room for a third line, so that nothing jumps as the words change during a drag. */
p { flex: 999 1 11rem; display: grid; align-content: center; min-height: 3.5rem; margin: 0; line-height: 1.25; }
strong { color: var(--paper); }
small { color: var(--moonlight); }

/* Hint and "Show me how" share the second row. */
.buttons { flex: 1 0 auto; display: grid; grid-template-columns: repeat(4, auto); gap: 0.3rem; }
.buttons :global(button) { padding-inline: 0.5rem; white-space: nowrap; }
.buttons .icon { width: auto; }
.buttons > :global(:nth-child(n + 5)) { grid-column: span 2; }

@media (max-width: 34rem) {
  p { flex-basis: 100%; }
}
