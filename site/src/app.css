/* The board is as wide as it can be while all of it fits in the window's height. */
main {
  display: grid;
  grid-template:
    "head head" auto
    "board front" auto
    "board tools" auto
    "board note" 1fr
    / clamp(24rem, (100dvh - 5.5rem) * 0.865, 52%) minmax(0, max(36rem, 76dvh));
  justify-content: center;
  gap: 0.75rem 1.5rem;
  min-height: min(100dvh, 62rem);
  padding: 0.75rem 1.5rem;
}

main.dragging { min-height: var(--held-height); max-height: max(var(--held-height), 100dvh); overflow-y: clip; }

header { grid-area: head; display: flex; flex-wrap: wrap; align-items: center; gap: 0.5rem; }
h1 { flex: 1 1 auto; margin: 0; color: var(--paper); font-size: 1.9rem; }
h1 span { color: var(--enamel); font-style: italic; font-weight: 400; }
header button { border: 1px solid #45627a; background: none; color: var(--paper); }
header button:hover { background: var(--dusk); }
#score { margin: 0 0.75rem 0 0; color: var(--moonlight); }
#score strong { color: var(--bulb); font-size: 1.4rem; }

.board { grid-area: board; }
.front { grid-area: front; justify-self: center; width: min(100%, max(22rem, (100dvh - 31rem) * 2.37)); }
.tools { grid-area: tools; }

/* It lies on the floor between the lanes and the bags, so the page keeps still when it comes.
   While it's hidden it's out of the grid, where that margin would be a share of the whole window. */
.plan:not(.sr-only) { grid-area: board; align-self: start; z-index: 1; margin: 70.5% 1% 0; }

/* In their usual corner, toasts would cover the button that closes the door. */
.notices { --toasts-inset: 0.5rem auto auto 1rem; }

/* The note takes the height that's left, so the page keeps still as its lists change. */
.note {
  grid-area: note;
  contain: size;
  position: relative;
  display: flex;
  flex-direction: column;
  gap: 0.4rem;
  min-height: 19rem;
  padding: 0.9rem 1.25rem;
  border-radius: 4px 4px 16px 4px;
  background: var(--paper);
  color: var(--ink);
}

/* The magnet that holds it up. */
.note::before {
  content: "";
  position: absolute;
  inset: -0.45rem auto auto calc(50% - 0.8rem);
  width: 1.6rem;
  height: 1.6rem;
  border-radius: 50%;
  background: radial-gradient(circle at 35% 30%, #ffab96, #e2593b 60%);
  box-shadow: 0 2px 3px #0005;
}

@media (max-width: 52rem) {
  main {
    grid-template: "head" "front" "board" "tools" "note" / minmax(0, 34rem);
    align-content: start;
    gap: 0.5rem;
    padding: 0.5rem;
  }

  h1 { flex-basis: 100%; font-size: 1.5rem; }
  #score { flex: 1; }
  .front { width: 100%; }
  .note { contain: none; padding-inline: 0.75rem; }
}
