.tools { display: grid; grid-template-columns: 1fr 1fr 1fr auto; gap: 0.375rem }
.tools button { gap: 0.3rem; padding-inline: 0.55rem }
.tools button[aria-pressed="true"] { color: var(--primary-foreground); background: var(--primary) }
.cause { text-transform: capitalize }

.gauge { position: relative; display: flex; height: 0.5rem; margin: 0.5rem 0.75rem }
.gauge span { background: var(--shingle) }

.gauge b {
  position: absolute;
  top: 50%;
  min-width: 1.6rem;
  font-size: 0.85rem;
  line-height: 1.6rem;
  text-align: center;
  color: var(--card);
  background: var(--foreground);
  border-radius: 1rem;
  translate: -50% -50%;
  transition: left 200ms;
}

.reason { min-height: 2lh; margin: 0; font-size: 0.875rem }
.actions { display: grid; grid-template-columns: 1fr 1fr; gap: 0.375rem }
