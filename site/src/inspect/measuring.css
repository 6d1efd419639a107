.measuring { width: min(36rem, 100vw - 1.5rem) }
h2 { margin: 0 }
