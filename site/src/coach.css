.strip:not(.sr-only) {
  display: flex;
  flex-wrap: wrap;
  align-items: center;
  gap: 0.4rem;
  padding: 0.4rem 0.5rem 0.4rem 0.9rem;
  border-radius: 16px;
  background: var(--plan);
  color: #fff;
}

p { flex: 1 1 7rem; display: flex; align-items: center; gap: 0.5rem; min-height: 2.25rem; margin: 0; font-size: 0.9rem; line-height: 1.2; }
strong { display: block; }
button { outline-color: var(--bulb); }

@media (max-width: 34rem) {
  p { flex-basis: 100%; }
  button { flex: 1; }
}
