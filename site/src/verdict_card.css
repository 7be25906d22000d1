.verdict {
  --gap: 1.25rem;
  border-color: color-mix(in srgb, var(--tone) 35%, var(--border));
  background: linear-gradient(color-mix(in srgb, var(--tone) 8%, var(--card)), var(--card) 11rem);
}

hgroup { display: grid; gap: 0.4rem; justify-items: start }
h2 { font-size: clamp(1.35rem, 3vw, 1.75rem); line-height: 1.2 }
.verdict :global(.meter) { height: 1.1rem }

.figures { display: grid; grid-template-columns: repeat(auto-fit, minmax(7.5rem, 1fr)); gap: 1rem; margin: 0 }
.figures dt { font-size: 0.8125rem; font-weight: 500; color: var(--muted-foreground) }
.figures dd { margin: 0 }
.figures strong { display: block; font-size: 1.75rem; line-height: 1.25; font-variant-numeric: tabular-nums }
.figures small { color: var(--muted-foreground) }

.about-fix { display: grid; gap: 0.25rem; padding-top: 1rem; border-top: 1px solid var(--border); overflow-wrap: anywhere }
.about-fix p { margin: 0 }
.old-build-total { margin: 0 }
.caution { max-width: none }
