.summary { display: grid; gap: .625rem }

.silent { --ink: var(--foreground); --mark: var(--accent) }
.concern, .flagged { --ink: var(--destructive); --mark: var(--destructive) }
.unreachable { --ink: var(--warning); --mark: var(--warning-mark) }
.all_clear { --ink: var(--success); --mark: var(--success-mark) }
.zero { --ink: var(--muted-foreground) }

.counts { display: grid; grid-template-columns: repeat(3, auto); gap: .5rem; margin: 0 }
.counts dt { display: flex; align-items: center; gap: .375rem; font-size: .8125rem; color: var(--muted-foreground) }
.counts dd { margin: 0; font-size: 2rem; font-weight: 650; line-height: 1.2; font-variant-numeric: tabular-nums; color: var(--ink) }
@media (width >= 48rem) {
  .counts { display: flex; gap: clamp(1.25rem, 4vw, 3.5rem) }
  .flagged { margin-inline-start: auto; text-align: end }
}

.bar { display: flex; gap: 2px; height: .625rem; overflow: hidden; border-radius: 1rem; print-color-adjust: exact }
.bar span { min-width: .25rem; background: var(--mark); transition: flex-grow .4s }
