.choices { display: flex; flex-wrap: wrap; gap: 0.5rem; margin: 0; padding: 0; border: 0 }
.choice { flex: 1 1 auto; padding: 0.7rem 0.6rem; border: 1px solid var(--input); border-radius: var(--radius); cursor: pointer }
.choice:has(:checked) { border-color: var(--primary); background: color-mix(in srgb, var(--primary) 10%, transparent) }
.choices :global(.field-error) { flex-basis: 100% }
