.details { width: min(36rem, 100vw - 1.5rem) }
h2 { margin: 0 }
.fields { display: grid; grid-auto-flow: column; grid-auto-columns: minmax(0, 1fr); gap: 0.75rem; align-items: end }
