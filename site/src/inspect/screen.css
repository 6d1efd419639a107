/* The drawing is as wide as it can be while the slopes' buttons stay in the window. */
.workspace {
  display: grid;
  grid-template-columns: minmax(0, max(40rem, (100dvh - 16.5rem) * 1.6)) clamp(22rem, 29vw, 30rem);
  gap: 1.25rem;
  justify-content: center;
  align-items: start;
}

section { --gap: 0.625rem }
header { --gap: 0.5rem }
header select { width: auto }
h1 { margin-inline-end: auto; font-size: 1.3rem; overflow-wrap: anywhere }

.slopes { display: grid; grid-template-columns: repeat(auto-fit, minmax(6.25rem, 1fr)); gap: 0.5rem }

.slopes button {
  display: grid;
  gap: 0;
  justify-content: start;
  padding: 0.4rem 0.5rem;
  font-size: 0.85rem;
  text-align: start;
  background: var(--card);
  border: 1px solid var(--border);
  border-top: 4px solid var(--shingle);
  border-radius: var(--radius);
}

.slopes button[aria-pressed="true"] { border-color: var(--shingle); box-shadow: 0 0 0 2px var(--shingle) }
.slopes small { color: var(--finding); font-weight: 600 }

@media (max-width: 56rem) {
  .workspace { grid-template-columns: minmax(0, 40rem) }
}
