/* The board is as wide as it can be while all of it fits in the window's height. */
main {
  display: grid;
  grid-template:
    "head head" auto
    "board front" auto
    "board tools" auto
    "board note" 1fr
    / clamp(24rem, (100dvh - 5.5rem) * 0.865, 52%) minmax(0, 46rem);
  justify-content: center;
  gap: 0.75rem 1.5rem;
  padding: 0.75rem 1.5rem;
}

header { grid-area: head; display: flex; flex-wrap: wrap; align-items: center; gap: 0.5rem; }
h1 { flex: 1 1 auto; margin: 0; color: var(--paper); font-size: 1.9rem; }
h1 span { color: var(--enamel); font-style: italic; font-weight: 400; }

.board { grid-area: board; }
.front { grid-area: front; }
.tools { grid-area: tools; }

@media (max-width: 52rem) {
  main {
    grid-template: "head" "front" "board" "tools" "note" / minmax(0, 34rem);
    gap: 0.5rem;
    padding: 0.5rem;
  }

  h1 { font-size: 1.35rem; }
}
