.finding {
  padding: 0.15em 0.7em;
  font-weight: 700;
  white-space: nowrap;
  color: var(--finding);
  background: color-mix(in srgb, var(--finding) 12%, transparent);
  border-radius: 1em;
}
