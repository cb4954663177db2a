h2 { font-size: 1.6rem; }

.households { display: grid; gap: 0.5rem; margin-block: 1rem; }
.households :global(button) {
  position: relative;
  display: grid;
  justify-content: start;
  gap: 0.1rem;
  padding: 0.8rem 1rem;
  border: 2px solid #e6dbb8;
  background: #fff;
  font-weight: 400;
  text-align: start;
}

.households :global(button):hover { border-color: var(--primary); }
strong { font-size: 1.15rem; }
.best { position: absolute; inset: 0.8rem 1rem auto auto; color: var(--primary); font-weight: 700; }
