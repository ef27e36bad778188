@import "stet/look";

/* The build works out the page's colors from this one, which is deep water. */
@palette { color: #14557b; gray: cool }

:root { --font-size: .9375rem }

.alert { max-width: none }
.badge.not-asked { color: var(--muted-foreground); background: none; box-shadow: inset 0 0 0 1px var(--border) }
.dam-link { flex: 0 1 auto; min-width: 0; font: inherit; font-weight: 600; text-align: start; overflow-wrap: anywhere }
.dam-link:hover { text-decoration: underline }
.account-link { display: flex; align-items: center; gap: .5rem; color: inherit; text-decoration: none }
.short-form { max-width: 32rem }
.long-form { max-width: 46rem }
.field-grid { display: grid; grid-template-columns: repeat(auto-fit, minmax(min(18rem, 100%), 1fr)); gap: 1rem 1.25rem }
.field-grid label > *, .field-grid [role=combobox] { width: 100% }
.list small { white-space: normal }
.signed-out { visibility: hidden }
.roomy { gap: 1.75rem }
.note { white-space: pre-wrap; overflow-wrap: anywhere }

.with-aside { display: grid; grid-template-columns: minmax(0, 1fr); align-items: start; gap: 2.5rem }
@media (width >= 60rem) {
  .with-aside { grid-template-columns: minmax(0, 1fr) 22rem }
}
