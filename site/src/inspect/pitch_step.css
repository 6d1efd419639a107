.pitch { display: grid; grid-template-columns: 9rem 1fr; gap: 1rem; min-height: 6.25rem }
.input span { white-space: nowrap }
.areas { display: grid; margin: 0.35rem 0 0; font-size: 0.8rem; line-height: 1.35; outline: none }
.areas strong { color: var(--foreground) }
.usual { display: grid; grid-template-columns: repeat(5, 1fr); gap: 0.375rem }
.usual [aria-pressed="true"] { color: var(--primary-foreground); background: var(--primary) }

.section { width: 100%; height: 6rem; background: var(--muted); border-radius: var(--radius) }
.section polygon { fill: var(--primary-text); opacity: 0.14 }
.section .true { stroke: var(--primary-text); stroke-width: 0.5; stroke-linecap: round }
.section .seen { stroke: var(--muted-foreground); stroke-width: 0.2; stroke-dasharray: 0.5 0.4 }
.section text { font-size: 1.7px; text-anchor: middle; fill: var(--foreground); text-rendering: geometricPrecision }
