.columns { --column-width: 21rem; align-items: start; margin-top: 2rem }

.method { display: grid; gap: 1.75rem; max-width: 38rem; margin: 0; padding: 0; list-style: none; counter-reset: step }
.method li { display: grid; grid-template-columns: auto 1fr; gap: 0.25rem 1rem; counter-increment: step }
.method li > * { margin: 0 }
.method p { color: var(--muted-foreground) }

.method li::before {
  content: counter(step);
  display: grid;
  grid-row: span 2;
  place-items: center;
  width: 2.25rem;
  height: 2.25rem;
  border-radius: 50%;
  font-weight: 600;
  color: var(--primary-text);
  background: color-mix(in srgb, var(--primary) 12%, transparent);
}

.threshold strong { font-size: 3rem; line-height: 1; color: var(--primary-text) }
.preview { display: grid; gap: 0.4rem; padding: 0.75rem; border-radius: var(--radius); background: var(--muted) }
.preview p { margin: 0 }
