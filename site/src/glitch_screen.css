/* The verdict, with whatever the reader can do about it beside it. */
.glitch-body { display: flex; flex-wrap: wrap; gap: 1.25rem; align-items: start }
.glitch-body > :global(*) { flex: 1 1 19rem; min-width: 0 }
.glitch-body > :global(.verdict) { flex: 20 1 30rem }

/* On a phone, a tester who has come to reply shouldn't have to scroll past the chart. */
@media (max-width: 40rem) { .survey { order: -1 } }
