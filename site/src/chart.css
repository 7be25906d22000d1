figure { margin: 0 }
figcaption { display: flex; justify-content: space-between; gap: 0.75rem; margin-top: 0.5rem; font-size: 0.8125rem; color: var(--muted-foreground) }

.plot { position: relative; height: 11rem; border-bottom: 1px solid var(--border) }
svg { display: block; width: 100%; height: 100%; overflow: visible }
.area { fill: color-mix(in srgb, var(--tone) 12%, transparent) }
.line { fill: none; stroke: var(--tone); stroke-width: 2; vector-effect: non-scaling-stroke }

.goal { position: absolute; inset-inline: 0; border-top: 1px dashed var(--muted-foreground) }
.goal small { position: absolute; bottom: 0.15rem; color: var(--muted-foreground) }

.dot { position: absolute; width: 0.75rem; height: 0.75rem; translate: -50% -50%; border: 2px solid var(--tone); border-radius: 50%; background: var(--card) }
.dot.recurrence { width: 1rem; height: 1rem; rotate: 45deg; border-radius: 2px; background: var(--tone) }

details { border-bottom: 0 }
