.choices { display: grid; grid-template-columns: 1fr 1fr; gap: 0.5rem; margin: 0; padding: 0; border: 0 }
.choices label { padding: 0.7rem 0.6rem; border: 1px solid var(--input); border-radius: var(--radius); cursor: pointer }
.choices label:has(:checked) { border-color: var(--primary); background: color-mix(in srgb, var(--primary) 10%, transparent) }
.choices :global(.field-error) { grid-column: 1 / -1 }
.period { overflow-wrap: anywhere }
