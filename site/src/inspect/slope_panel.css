aside { --gap: 0.625rem; padding: 0.875rem 1rem; background: var(--card); border: 1px solid var(--border); border-radius: 0.75rem }
header { justify-content: space-between }
.empty p { min-height: 2lh }
aside > button { width: 100% }
h2 { font-size: 1.1rem }
