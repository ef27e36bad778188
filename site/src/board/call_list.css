.ranked { margin: 0; padding: 0; overflow: hidden; list-style: none; background: var(--card); border: 1px solid var(--border); border-radius: calc(var(--radius) * 1.5) }
.ranked li { position: relative; display: grid; grid-template: "rank about contact beneath" / 2rem minmax(0, 1fr) 12rem 4.75rem; align-items: center; gap: .25rem .875rem; padding: .75rem 1rem; break-inside: avoid }
.ranked li + li { border-top: 1px solid var(--border) }

.rank { grid-area: rank; display: grid; place-items: center; height: 2rem; font-weight: 650; background: var(--secondary); border-radius: 50% }
.flagged .rank { color: var(--destructive-foreground); background: var(--destructive-fill) }

.about, .contact { display: grid; justify-items: start; overflow-wrap: anywhere }
.about { grid-area: about }
.about h3 { margin: 0 }
.contact { grid-area: contact; font-size: .875rem }
.last-call { display: flex; align-items: center; gap: .3rem; color: var(--primary-text) }

/* The dam's button covers its whole row, apart from the phone number. */
.dam-link::after { content: ""; position: absolute; inset: 0 }
.ranked li:hover { background: var(--muted) }
.contact :global(a) { position: relative }

.beneath { grid-area: beneath; display: grid; margin: 0; text-align: end; white-space: nowrap }
.beneath strong { font-size: 1.25rem; line-height: 1.1 }

@media (width < 40rem) {
  .ranked li { grid-template: "rank about about" ". contact beneath" / 2rem minmax(0, 1fr) auto; align-items: start; column-gap: .625rem; padding-inline: .75rem }
}
