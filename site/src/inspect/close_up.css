svg {
  display: block;
  width: min(100%, max(17rem, 100dvh - 28.5rem));
  margin-inline: auto;
  background: #252c35;
  border-radius: var(--radius);
  cursor: crosshair;
  touch-action: manipulation;
  user-select: none;
}

text { font-size: 0.48px; text-anchor: middle; fill: #fff; text-rendering: geometricPrecision }
.line { fill: #ffffff14; stroke: #fff; stroke-width: 0.09; stroke-linejoin: round }
.aim { stroke: transparent; stroke-width: 0.07 }
svg:focus-visible .aim { stroke: #4cc3ff }
