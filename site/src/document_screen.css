.document { max-width: 52rem }
.particulars { display: grid; grid-template-columns: max-content 1fr; gap: .375rem 2rem; align-items: baseline }
.particulars > * { margin: 0 }
.particulars dt { color: var(--muted-foreground) }
