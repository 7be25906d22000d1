.due { display: grid; grid-template-columns: repeat(auto-fill, minmax(min(19rem, 100%), 1fr)); gap: 1rem; margin: 0; padding: 0; list-style: none }
.due li { --gap: 0.75rem; display: flex; flex-direction: column }
.due .row { margin-top: auto }

.counts { display: grid; grid-template-columns: repeat(auto-fit, minmax(8rem, 1fr)); gap: 1rem }
.counts div { padding-inline-start: 0.9rem; border-inline-start: 3px solid var(--tone) }
.counts dt { font-size: 0.875rem; color: var(--muted-foreground) }
.counts dd { margin: 0; font-size: 1.75rem; font-weight: 600; line-height: 1.2 }
