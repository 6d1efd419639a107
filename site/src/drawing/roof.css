.roof { display: block; width: 100%; user-select: none; print-color-adjust: exact }
.shadow { opacity: 0.2 }

.plate { fill: var(--card); stroke: var(--finding); stroke-width: 0.14 }
.callout { font-size: 1.38px }
.callout.long text:first-of-type { font-size: 0.9em }
.callout text { text-anchor: middle; fill: var(--foreground); text-rendering: geometricPrecision }
.callout .verdict { font-weight: 700; fill: var(--finding) }
