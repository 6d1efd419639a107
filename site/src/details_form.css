.details { width: min(36rem, 100vw - 1.5rem) }
h2 { margin: 0 }
.fields { display: grid; grid-auto-flow: column; grid-auto-columns: minmax(0, 1fr); gap: 0.75rem; align-items: end }
.numbers { grid-template-columns: repeat(3, minmax(0, 1fr)) minmax(0, 1.25fr) }
@media (max-width: 36rem) { .numbers { grid-auto-flow: row; grid-template-columns: 1fr 1fr } }
.earlier { --gap: 0.375rem }
.earlier button { max-width: 100%; white-space: normal }

/* A new roof's form is taller than most windows, and Enter sends it from any field. */
.alert { position: sticky; bottom: 0 }
