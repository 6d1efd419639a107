header { --gap: 0 clamp(0.5rem, 3vw, 2rem); min-height: 3.125rem; padding-inline: 1rem; background: var(--card); border-bottom: 1px solid var(--border) }
.name { display: flex; gap: 0.5rem; align-items: center; font-size: 1.1rem; font-weight: 700; color: var(--primary-text) }
.actions { display: flex; gap: 0.25rem }

@media (max-width: 28rem) {
  header { --gap: 0; padding-inline: 1rem 0.5rem }
  .name { display: none }
  .actions { gap: 0 }
}

@media screen {
  .app { min-height: 100dvh; background: light-dark(#f2f4f6, #0e1216) }
  main { padding: 0.875rem 1rem }
}

@media print {
  header { display: none }
}
