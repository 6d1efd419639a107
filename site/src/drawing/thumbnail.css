svg { flex: none; width: 4rem }
g { fill: var(--shingle); stroke: var(--card); stroke-linejoin: round }
