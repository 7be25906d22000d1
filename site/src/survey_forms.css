.outdated { display: grid; gap: 0.5rem; justify-items: start }
.outdated p, .running { margin: 0 }
