.surface { fill: var(--shingle, #4b5563); transition: fill 300ms }
.tabs { fill: #000; opacity: 0.07 }
.courses { fill: none; stroke: #000; stroke-width: 0.07; opacity: 0.25 }
.seams { stroke: #1d242c; stroke-width: calc(0.22px * var(--weight, 1)); stroke-linejoin: round }

/* The light comes from the bottom left. */
.shade.north { fill: #0000002b }
.shade.east { fill: #00000040 }
.shade.south { fill: #ffffff14 }
.shade.west { fill: #ffffff05 }

.fixture { stroke-width: 0.4 }
.chimney { fill: #3b2a26; stroke: #d9c7b4 }
.skylight { fill: #a9d3ea; stroke: #e8edf1 }
