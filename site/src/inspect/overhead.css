figure {
  margin: 0;
  overflow: hidden;
  background: var(--card);
  border: 1px solid var(--border);
  border-radius: 0.75rem;
  touch-action: pinch-zoom;
}

figcaption { margin: 0; padding: 0.5rem 0.875rem; font-size: 0.875rem; color: var(--foreground) }

.target { fill: transparent; cursor: pointer }
.selected { fill: #ffffff12; stroke: #4cc3ff; stroke-width: 0.45; stroke-linejoin: round; cursor: crosshair }
.preview { fill: #ffffff2e; stroke: #fff; stroke-width: 0.2; stroke-dasharray: 0.7 0.5; pointer-events: none }
.handle { fill: transparent; outline: none; cursor: move }
.handle:focus-visible { stroke: #4cc3ff; stroke-width: 0.45 }

@media (hover: hover) {
  .target:hover { fill: #ffffff1f }
}

/* On a phone a label has room for just a name. The buttons below the drawing give the findings. */
@media (max-width: 36rem) {
  figure :global(.roof .callout) { font-size: 2.35px }
  figure :global(.callout text) { translate: 0 1.3px }
  figure :global(.callout tspan), figure :global(.callout .verdict) { display: none }
}
