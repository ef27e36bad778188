.concern-card { display: grid; gap: .5rem; padding: 1rem 1.125rem; background: var(--card); border: 1px solid color-mix(in oklab, var(--destructive) 55%, var(--card)); border-radius: calc(var(--radius) * 1.5); box-shadow: 0 0 0 3px var(--destructive-soft); break-inside: avoid }
.concern-card h2 { display: flex; flex: 1; align-items: center; gap: .5rem; color: var(--destructive) }
.concern-card p { margin: 0 }
.recorded { font-size: .875rem; overflow-wrap: anywhere }
.byline { gap: .125rem 1rem; font-size: .875rem }

.chain { display: flex; flex-wrap: wrap; gap: .5rem .75rem; margin: .25rem 0 0; padding: .75rem 0 0; font-size: .875rem; list-style: none; border-top: 1px solid var(--border) }
.chain li { display: flex; flex-wrap: wrap; align-items: center; gap: .125rem .5rem }
.chain li > :global(svg) { color: var(--destructive) }
