.timeline { --titles: 4rem; margin: 0; font-size: .8125rem; print-color-adjust: exact; break-inside: avoid }
.lanes { position: relative; display: grid; grid-template-columns: var(--titles) 1fr; row-gap: .5rem; align-items: center; padding-top: 1.5rem }
.lane { position: relative; height: 1rem; border-radius: 3px; background: var(--muted) }
.lane > div { position: absolute; inset-block: 0; min-width: 3px }

.bought { border-radius: 3px 0 0 3px; background: var(--primary) }
.added-back { background: repeating-linear-gradient(135deg, var(--workshop) 0 3px, color-mix(in srgb, var(--workshop) 45%, var(--card)) 3px 5px) }
.stay { background: var(--workshop) }
.report { border-radius: 50%; background: var(--foreground) }
.lane > .report { z-index: 1; top: .75rem; width: .5rem; height: .5rem; translate: -50%; outline: 1.5px solid var(--card) }

.today-lane { position: absolute; z-index: 1; inset: 1.125rem 0 0 var(--titles); pointer-events: none }
.today { position: absolute; inset-block: 0; width: 2px; background: var(--foreground); outline: 1px solid var(--card) }
.today span { position: absolute; bottom: 100%; translate: -50%; font-weight: 600; white-space: nowrap }

.axis { display: flex; justify-content: space-between; margin: .5rem 0 0 var(--titles); color: var(--muted-foreground) }
figcaption { display: flex; flex-wrap: wrap; justify-content: center; gap: .25rem 1.25rem; margin-top: .5rem; font-size: inherit; color: var(--muted-foreground) }
figcaption i { display: inline-block; width: .625rem; height: .625rem; margin-right: .375rem }
