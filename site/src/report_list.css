.reports { display: grid; gap: 1rem; margin: 0; padding: 0; list-style: none }
.reports li { display: grid; gap: .375rem; padding-inline-start: .875rem; border-inline-start: 2px solid var(--border) }
.reports p { margin: 0 }
.decision { padding: .5rem .75rem; background: var(--secondary); border-radius: var(--radius) }
.sender { overflow-wrap: anywhere }
