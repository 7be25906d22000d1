.prospect { overflow-wrap: anywhere }
.gain strong { color: var(--primary-text); font-variant-numeric: tabular-nums }
.not-running .rate { white-space: normal }
.forecast { font-size: 0.875rem }
