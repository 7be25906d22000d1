.due { display: grid; gap: 0.75rem; margin: 0 0 1rem; padding: 0; list-style: none }

.due li {
  display: flex;
  flex-wrap: wrap;
  align-items: center;
  gap: 0.75rem 1.5rem;
  border-color: color-mix(in srgb, var(--primary) 35%, var(--border));
  background: color-mix(in srgb, var(--primary) 6%, var(--card));
}

.due li > :global(*), .about > * { margin: 0 }
.about { display: grid; flex: 8 1 24rem; gap: 0.25rem; min-width: 0 }
.due :global(.meter) { flex: 1 1 8rem }

.counts { display: grid; grid-template-columns: repeat(4, 1fr); gap: 0.5rem; margin-bottom: 1rem }
.counts div { padding-inline-start: 0.6rem; border-inline-start: 3px solid var(--tone) }
.counts dt { font-size: 0.8125rem; color: var(--muted-foreground) }
.counts dd { margin: 0; font-size: 1.75rem; font-weight: 600; line-height: 1.2 }
