figure { margin: 0; overflow: hidden; background: var(--card); border: 1px solid var(--border); border-radius: 0.75rem }

.selected { fill: #ffffff12; stroke: #4cc3ff; stroke-width: 0.45; stroke-linejoin: round; pointer-events: none }
