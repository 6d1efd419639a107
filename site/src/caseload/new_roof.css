.plans { display: grid; grid-template-columns: repeat(auto-fit, minmax(7rem, 1fr)); gap: 0.5rem }

.plans button {
  display: grid;
  gap: 0.25rem;
  justify-items: center;
  padding: 0.5rem;
  border: 1px solid var(--border);
  border-radius: var(--radius);
}

.plans [aria-pressed="true"] { font-weight: 700; box-shadow: 0 0 0 2px var(--primary-text) }
