@import "stet/look";

/* The build works out the page's colors from this one, which is deep water. */
@palette { color: #14557b; gray: cool }

.account-link { display: flex; align-items: center; gap: .5rem; color: inherit; text-decoration: none }
.short-form { max-width: 32rem }
.signed-out { visibility: hidden }
