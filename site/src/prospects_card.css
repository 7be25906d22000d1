.prospect { overflow-wrap: anywhere }
.gain strong { color: var(--primary-text); font-variant-numeric: tabular-nums }
.not-running .rate { white-space: normal }
.forecast { font-size: 0.875rem }
.own-part { --gap: 0.5rem; background: color-mix(in srgb, var(--primary) 7%, var(--card)) }
.own-part h2 { display: flex; align-items: center; gap: 0.5rem; font-size: 1rem; color: var(--primary-text) }
