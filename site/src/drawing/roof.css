.roof { display: block; width: 100%; user-select: none; print-color-adjust: exact }
.shadow { opacity: 0.2 }

.plate { fill: var(--card); stroke: var(--finding); stroke-width: 0.14 }
.callout text { font-size: 1.38px; text-anchor: middle; fill: var(--foreground); text-rendering: geometricPrecision }
.callout .verdict { font-weight: 700; fill: var(--finding) }
