figcaption { margin: 0; padding: 0.5rem 0.875rem; font-size: 0.875rem; color: var(--foreground) }

.target { fill: transparent; cursor: pointer }
.selected { fill: #ffffff12; stroke: #4cc3ff; stroke-width: calc(0.45px * var(--weight) * var(--weight)); stroke-linejoin: round; cursor: crosshair }
.preview { fill: #ffffff2e; stroke: #fff; stroke-width: calc(0.2px * var(--weight)); stroke-dasharray: 0.7 0.5; pointer-events: none }
.handle { fill: transparent; outline: none; cursor: move }
.handle:focus-visible { stroke: #4cc3ff; stroke-width: calc(0.45px * var(--weight) * var(--weight)) }

@media (hover: hover) {
  .target:hover { fill: #ffffff1f }
}
