.strip:not(.sr-only) {
  display: flex;
  align-items: center;
  gap: 0.3rem;
  padding: 0.25rem 0.4rem 0.25rem 0.75rem;
  border-radius: 16px;
  background: var(--plan);
  color: #fff;
}

p { flex: 1; display: flex; align-items: center; gap: 0.5rem; min-height: 2.5rem; margin: 0; font-size: clamp(0.75rem, 1.7dvh, 1rem); line-height: 1.15; }
strong { display: block; }
.strip :global(button) { flex: none; padding-inline: 0.5rem; font-size: 0.85rem; outline-color: var(--bulb); }

@media (max-width: 34rem) {
  p { font-size: 0.75rem; }
}
