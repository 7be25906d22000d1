.title-cell { display: flex; align-items: center; gap: 0.75rem; padding-block: 0.3rem; white-space: normal; overflow-wrap: anywhere }
.title-cell a { font-weight: 600 }
.title-cell small { display: block; font-weight: 400 }

.area {
  display: grid;
  flex: none;
  place-items: center;
  width: 2.25rem;
  height: 2.25rem;
  border-radius: var(--radius);
  color: var(--primary-text);
  background: color-mix(in srgb, var(--primary) 10%, transparent);
}

.evidence-cell { display: grid; gap: 0.2rem; min-width: 9rem; font-variant-numeric: tabular-nums }
