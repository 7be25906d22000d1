.glitch-header { align-items: end; justify-content: space-between }
hgroup { flex: 1 1 24rem; min-width: 0; max-width: 48rem }
.eyebrow { display: flex; align-items: center; gap: 0.4rem; margin-bottom: 0.4rem; font-size: 0.875rem; font-weight: 500; color: var(--primary-text) }
