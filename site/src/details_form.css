.fields { display: grid; grid-auto-flow: column; grid-auto-columns: minmax(0, 1fr); gap: 0.75rem; align-items: end }
.numbers { grid-template-columns: repeat(3, minmax(0, 1fr)) minmax(0, 1.25fr) }
@media (max-width: 36rem) { .numbers { grid-auto-flow: row; grid-template-columns: 1fr 1fr } }
.earlier { --gap: 0.375rem }
.earlier button { max-width: 100%; white-space: normal }
