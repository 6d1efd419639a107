.size { display: grid; grid-template-columns: repeat(auto-fit, minmax(14rem, 1fr)); gap: 0.75rem; align-items: center }
.entries { display: grid; grid-template-columns: repeat(2, minmax(0, 1fr)); gap: 0.5rem 0.75rem }
.whole { grid-column: span 2 }

svg { width: 100%; max-height: 12rem }
.face { fill: var(--muted); stroke: var(--muted-foreground); stroke-width: 0.4; stroke-linejoin: round }
path { fill: none; stroke: var(--primary-text); stroke-width: 0.5 }
text { font-size: 4.4px; font-weight: 600; fill: var(--primary-text) }
