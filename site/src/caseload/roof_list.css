article {
  max-width: 72rem;
  margin-inline: auto;
  padding: clamp(0.75rem, 3vw, 2rem);
  background: var(--card);
  border: 1px solid var(--border);
  border-radius: 0.75rem;
}

.open {
  display: flex;
  gap: 0.75rem;
  align-items: center;
  padding-block: 0.25rem;
  font-weight: 600;
  text-align: start;
  color: var(--primary-text);
}

.open:hover { text-decoration: underline }
