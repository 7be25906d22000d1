.own-part { --gap: 0.5rem; background: color-mix(in srgb, var(--primary) 7%, var(--card)) }
.own-part h2 { display: flex; align-items: center; gap: 0.5rem; font-size: 1rem; color: var(--primary-text) }
