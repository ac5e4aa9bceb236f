.fault { display: grid; gap: 1rem; break-inside: avoid }
.fault > * { margin: 0 }
.fault > header { display: flex; flex-wrap: wrap; align-items: start; gap: .5rem }
.fault > header > :first-child { flex: 1 1 16rem; min-width: 0 }
.fault .badges { column-gap: .75rem; margin-bottom: .25rem }
.fault h3 { font-size: 1.0625rem; margin: 0 }

.verdict { padding: .875rem 1rem; border-radius: var(--radius); background: color-mix(in srgb, var(--muted) 55%, transparent) }
.verdict > header { display: flex; align-items: center; justify-content: space-between }
.verdict > p { margin-block: .25rem .5rem; font-size: .875rem; color: var(--muted-foreground) }

@media (width < 30rem) { .fault, .verdict { padding: .75rem } }
