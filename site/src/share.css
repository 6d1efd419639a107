p {
  margin: 0;
  padding: 0.5rem 0.875rem;
  font-size: 0.875rem;
  background: var(--card);
  border: 1px solid var(--border);
  border-radius: var(--radius);
}

[data-finding] { background: color-mix(in srgb, var(--finding) 10%, var(--card)); border-color: var(--finding) }
[data-finding] strong { color: var(--finding) }

/* Its height is the same either side of the term, so that a pin doesn't move the close-up. */
@media screen and (max-width: 56rem) {
  strong { display: block }
}

@media screen and (max-width: 36rem) {
  p { box-sizing: content-box; min-height: 3lh }
}
