.roof { display: block; width: 100%; user-select: none; print-color-adjust: exact }
.shadow { opacity: 0.2 }

.plate { fill: var(--card); stroke: var(--finding); stroke-width: 0.14 }
.callout { font-size: 1.38px }
.callout.long text:first-of-type { font-size: 0.9em }
.callout text { text-anchor: middle; fill: var(--foreground); text-rendering: geometricPrecision }
.callout :is(.verdict, .mark) { font-weight: 700; fill: var(--finding) }

/* On a phone a label has room for just a name, and what's below the drawing gives the findings. A
   sample's report keeps its whole labels, to be zoomed in on. */
@media screen and (max-width: 36rem) {
  .measured .callout, .editing .callout { font-size: 2.35px }
  .measured .callout text, .editing .callout text { translate: 0 1.3px }
  .measured tspan, .measured .verdict, .editing tspan, .editing .verdict { display: none }

  /* But one that goes with the rest still says so. */
  :is(.measured, .editing) .callout.with-rest text { translate: 0 0.85px }
  :is(.measured, .editing) .callout.with-rest .mark { font-size: 0.85em; translate: 0 1.45px }
}
