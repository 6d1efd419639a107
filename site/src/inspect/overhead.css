figure {
  margin: 0;
  overflow: hidden;
  background: var(--card);
  border: 1px solid var(--border);
  border-radius: 0.75rem;
  touch-action: pinch-zoom;
}
