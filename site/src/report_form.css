form { max-width: none; padding-top: 1rem; border-top: 1px solid var(--border) }

.choices { display: grid; grid-template-columns: repeat(auto-fit, minmax(11rem, 1fr)); gap: .5rem }
.choice { align-items: start; width: auto; padding: .75rem; border: 1px solid var(--border); border-radius: var(--radius); cursor: pointer }
.choice strong { display: flex; align-items: center; gap: .375rem; color: var(--ink) }
.choice small { display: block; color: var(--muted-foreground) }
.choice:has(:checked) { border-color: var(--ink); background: var(--wash) }
.all_clear { --ink: var(--success); --wash: var(--success-soft) }
.concern { --ink: var(--destructive); --wash: var(--destructive-soft) }
.unreachable { --ink: var(--warning); --wash: var(--warning-soft) }

.times { gap: 1.5rem }
.time input { max-width: 16rem }
