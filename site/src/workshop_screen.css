.visits { display: grid; grid-template-columns: repeat(auto-fill, minmax(min(100%, 21rem), 1fr)); gap: 1rem }
.visit { display: flex; flex-direction: column; gap: .75rem }
.visit > * { margin: 0 }
.visit > :is(header, footer) { display: flex; flex-wrap: nowrap; align-items: baseline; justify-content: space-between; gap: .75rem }
.visit > footer { align-items: center; margin-top: auto; padding-top: .75rem; border-top: 1px solid var(--border) }
.visit h2 { font-size: 1rem }
.days { font-size: 1.125rem; color: var(--workshop-text); white-space: nowrap }

.payers { display: grid; grid-template-columns: 1fr 1fr }
.payers > div { display: grid; gap: .125rem }
.payers :is(dt, dd) { margin: 0; padding: 0; border: 0; grid-column: auto; font-size: .8125rem }
