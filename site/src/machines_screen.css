.tiles { display: grid; grid-template-columns: repeat(4, 1fr); gap: .75rem }
.tile { display: grid; gap: .125rem; justify-content: start; padding: .875rem 1rem; text-align: start; border: 1px solid var(--border); border-radius: var(--radius); background: var(--card) }
.tile strong { font-size: 1.75rem; line-height: 1.2; font-variant-numeric: tabular-nums }
.tile:hover { border-color: var(--primary) }
.tile[aria-pressed=true] { border-color: var(--primary); background: color-mix(in srgb, var(--primary) 10%, var(--card)) }

@media (width < 48rem) { .tiles { grid-template-columns: 1fr 1fr } }
