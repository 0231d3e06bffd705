@import "stet/look";

@palette { color: #4338ca; gray: cool }

.account { flex-wrap: nowrap; justify-content: space-between }
.account a { display: flex; align-items: center; gap: 0.5rem; min-width: 0; color: inherit; text-decoration: none }
.account a .wide-only { overflow: hidden; text-overflow: ellipsis; white-space: nowrap }

.sign-in { width: 100%; max-width: 24rem; margin-inline: auto }
.signed-out { visibility: hidden }
.sign-in-again { width: 26rem; border: 0; background: none; box-shadow: none }
.sign-in-again[open] { display: grid; gap: 1rem }
.sign-in-again > .row { order: -1 }
.sign-in-again::backdrop { background: var(--background) }
fieldset[name=code] { display: contents }

.two-lines { display: grid; gap: 0.125rem; padding-block: 0.375rem }
.two-lines small { color: var(--muted-foreground) }
.short-form { max-width: 24rem }
.department-picker [aria-pressed=true] { border-color: var(--primary); background: var(--selected); color: var(--primary-text) }
