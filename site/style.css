@import "stet/look";

@palette { color: #17786c }

/* The page is a dark kitchen, lit by the fridge. */
:root {
  color-scheme: light;
  --night: #14232f;
  --dusk: #213748;
  --moonlight: #b4c8d6;
  --enamel: #86d3c1;
  --bulb: #ffd868;
  --paper: #fffaea;
  --ink: #1d2b36;
  --good: #12965e;
  --bad: #d92f3f;
  --plan: #5b2bd0;
  --radius: 12px;
  --font-sans: ui-rounded, "Nunito", "Segoe UI", "Helvetica Neue", Arial, sans-serif;
  --font-heading: Georgia, "Times New Roman", serif;
  --font-size: 15px;
}

html, body { background: var(--night); }
h2 { font-family: var(--font-heading); }
dialog { background: var(--paper); color: var(--ink); }

@media (prefers-reduced-motion: reduce) {
  * { animation: none !important; transition: none !important; }
}
