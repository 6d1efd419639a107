@import "stet/look";

@palette { color: #1f5f8b; gray: cool }

:root {
  --font-sans: "Segoe UI", Roboto, "Helvetica Neue", Arial, sans-serif;

  /* Tables take this color, and each is on a card. */
  --background: var(--card);
}

/* A finding has one color for its words, and another for its shingles. */
[data-finding="replace"] { --finding: light-dark(#b3261e, #ff9a8f); --shingle: #a5483f }
[data-finding="with_rest"] { --finding: light-dark(#86328c, #e6a8ec); --shingle: #875a8c }
[data-finding="repair"] { --finding: light-dark(#8f5400, #f5bd5f); --shingle: #a0742f }
[data-finding="no_action"] { --finding: light-dark(#1d6b47, #7fd6a8); --shingle: #55876f }
[data-finding="unassessed"] { --finding: light-dark(#556170, #aeb8c4); --shingle: #76818f }

.chalk { fill: #ffffff1c; stroke: #fff; stroke-width: calc(0.24px * var(--weight)); stroke-linejoin: round }

.pin { fill: var(--pin); stroke: #141a21; stroke-width: 0.28; stroke-linejoin: round }
.pin.hail { --pin: #b5ecff }
.pin.wear { --pin: #ffe45c }
.pin.foot { --pin: #e2b0ff }
.pin.outside { fill: none; stroke: var(--pin); stroke-width: 0.35 }

.pin-icon { width: 1.1em; height: 1.1em; flex: none }
.pin-icon .outside { stroke: currentColor }

/* At the bottom they'd cover the slopes' buttons or the count of hits. */
.toasts { --toasts-inset: 3.5rem auto auto 1rem }

/* A notice needs only its ×, and not the button or its key (state/notices.stet). */
.toast > :not(:first-child, :last-child) { display: none }
