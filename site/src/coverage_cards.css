.coverage { display: flex; flex-direction: column; gap: .5rem }
.coverage > * { margin: 0 }
.coverage > header { display: flex; align-items: center; justify-content: space-between }
.coverage h2 { font-size: 1rem }
.remaining { font-size: 1.875rem; font-weight: 650; letter-spacing: -.02em; line-height: 1.2 }

.working { margin: 0; padding: 0; list-style: none; font-size: .875rem; font-variant-numeric: tabular-nums }
.working li { display: grid; grid-template-columns: 1fr auto 6.25rem; column-gap: .5rem; margin: 0; padding-block: .3rem }
.working small { grid-column: 1 / -1; color: var(--muted-foreground) }
.added { font-weight: 600; color: var(--workshop-text); white-space: nowrap }
.added.nothing { font-weight: 400; color: var(--muted-foreground) }
.date { grid-column: 3; text-align: end; color: var(--muted-foreground); white-space: nowrap }
.working .total { margin-top: .25rem; padding-block: .5rem 0; border-top: 1px solid var(--border); font-weight: 600 }
.total .date { color: inherit }

/* On a phone, a stay's dates get a line to themselves. */
@media (width < 30rem) {
  .working li { grid-template-columns: 1fr auto auto; column-gap: .25rem }
  .working li:has(.added) > :first-child { grid-column: 1 / -1 }
}
