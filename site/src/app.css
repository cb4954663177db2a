main { max-width: 96rem; margin-inline: auto; padding: 0.75rem 1.5rem; }
h1 { color: var(--paper); font-size: 1.7rem; }
h1 span { color: var(--enamel); font-style: italic; font-weight: 400; }
.board { max-width: 38rem; }
