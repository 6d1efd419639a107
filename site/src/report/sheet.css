article { --gap: 1.5rem; max-width: 60rem; margin-inline: auto; overflow-wrap: break-word }
section { --gap: 0.625rem; break-inside: avoid }
h1 { font-size: 1.75rem; overflow-wrap: anywhere }
dl, dd, figure, #house { margin: 0 }

.facts { display: flex; flex-wrap: wrap; gap: 0.5rem 2.5rem }
.facts dd { font-weight: 600 }
.facts div, .totals div { display: block }

.totals { display: grid; grid-template-columns: repeat(auto-fit, minmax(8rem, 1fr)); gap: 0.75rem }
.totals div { padding-top: 0.5rem; border-top: 4px solid var(--shingle) }
.totals dt { font-weight: 700; color: var(--finding) }
.totals .count { font-size: 1.4rem; font-weight: 700 }

figcaption { --gap: 0.25rem 1.25rem; margin-top: 0.5rem }
figcaption span { display: flex; gap: 0.35rem; align-items: center }

@media screen {
  article { padding: clamp(0.75rem, 4vw, 2.5rem); background: var(--card); border: 1px solid var(--border); border-radius: 0.75rem }

  /* A measured house can reach the corner where the zoom's buttons would cover it. */
  figure :global(.roof.measured) { padding-bottom: 3.5rem }
}

@media print {
  article :global(button) { display: none }

  /* The sheet has the whole roof, however it's zoomed on the screen. */
  figure :global(.zoomable-picture) { scale: none !important; translate: none !important; transition: none !important }
}
