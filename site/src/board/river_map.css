.river { display: flex; align-items: start; gap: .5rem; padding: .5rem 1rem .5rem .75rem; background: var(--card); border: 1px solid var(--border); border-radius: calc(var(--radius) * 1.5); break-inside: avoid }

svg { flex: none; height: auto }
path { fill: none; stroke: light-dark(#9ccbe6, #35627f); stroke-width: 4 }
path.threatened { stroke: var(--destructive) }

circle { fill: var(--card); stroke: var(--card); stroke-width: 2 }
circle.silent { stroke: var(--foreground); r: 6px }
circle.concern { fill: var(--destructive); r: 10px }
circle.unreachable { fill: var(--warning-mark); r: 8px }
circle.all_clear { fill: var(--success-mark); r: 8px }
circle.clear-but-flagged { fill: var(--muted-foreground); r: 8px }
circle.not-asked { fill: var(--input); r: 5px }

ol { flex: 1; min-width: 0; margin: 0; padding: 0; list-style: none }
li { display: flex; align-items: center; justify-content: space-between; gap: .75rem; height: 2.25rem; margin: 0; font-size: .875rem; line-height: 1.15 }
li button { max-height: 2.3em; overflow: hidden }
.standing { display: grid; flex: none; justify-items: end }

/* Two lines have to fit in a row, and stay nearer to each other than to the next dam's. */
.standing :global(small) { line-height: 1 }
.standing :global(.flag) { font-size: .75rem }
.standing :global(.flag svg) { width: 1em; height: 1em }
