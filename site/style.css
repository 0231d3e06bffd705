@import "stet/look";

@palette { color: #4338ca }

.account { flex-wrap: nowrap; justify-content: space-between }
.account a { display: flex; align-items: center; gap: 0.5rem; min-width: 0; color: inherit; text-decoration: none }
.account a .wide-only { overflow: hidden; text-overflow: ellipsis; white-space: nowrap }

.current-round { margin: 0; color: var(--muted-foreground); font-size: 0.8125rem }
header .current-round { padding-inline: 0.5rem }
.current-round strong { color: var(--foreground) }

/* At the foot of the window, a toast would cover the next answer's Save button. */
.toasts { --toasts-inset: 0.5rem 1rem auto auto }

.sign-in { width: 100%; max-width: 24rem; margin-inline: auto }
.signed-out { visibility: hidden }
.sign-in-again { width: 26rem; border: 0; background: none; box-shadow: none }
.sign-in-again[open] { display: grid; gap: 1rem }
.sign-in-again > .row { order: -1 }
.sign-in-again::backdrop { background: var(--background) }
fieldset[name=code] { display: contents }

/* A name may be one long word, as a flag's or a package's is. */
h1, h2, h3, p, dd, dialog label, .owner, .department-picker button { overflow-wrap: anywhere }

.two-lines { display: grid; gap: 0.125rem; padding-block: 0.375rem }
.two-lines small { color: var(--muted-foreground) }
.problem { justify-items: center; align-items: center; padding: 5rem 1.25rem; text-align: center }
.short-form { max-width: 24rem }
.round-picker { width: auto; max-width: min(14rem, 100%) }
.department-picker button { height: auto; max-width: 100%; white-space: normal }
.department-picker [aria-pressed=true] { background: var(--primary); color: var(--primary-foreground) }
.callout .department-picker button { background: var(--background); box-shadow: inset 0 0 0 1px var(--input) }

/* An element that names its reading gets that reading's colors: --mark for a shape, and --ink on --tint for words. */
[data-reading] { --tint: color-mix(in oklab, var(--mark) 15%, var(--background)) }
[data-reading=necessity] { --mark: light-dark(#2557d6, #6c97ff); --ink: light-dark(#1c43a8, #a9c2ff) }
[data-reading=both] { --mark: light-dark(#a23bc9, #cf84ee); --ink: light-dark(#7b2499, #e3b4f7) }
[data-reading=delight] { --mark: light-dark(#e5a000, #f2bd42); --ink: light-dark(#7a5000, #f7d585) }
[data-reading=irrelevant] { --mark: light-dark(#98a1b0, #7d8696); --ink: light-dark(#4b5565, #c3c9d4) }
[data-reading=unwanted] { --mark: light-dark(#dc4437, #f3776b); --ink: light-dark(#a5271c, #ffb0a7) }
[data-reading=set_aside] { --mark: var(--input); --ink: var(--muted-foreground); --tint: transparent }

.reading {
  display: inline-flex; flex: none; align-items: center; gap: 0.3rem; padding: 0.15rem 0.55rem; border-radius: 1rem;
  background: var(--tint); color: var(--ink); font-size: 0.8125rem; font-weight: 600; white-space: nowrap;
}
.reading svg { width: 0.875rem; height: 0.875rem }
.reading[data-reading=set_aside], .pair-grid [data-reading=set_aside] { outline: 1px dashed var(--mark); outline-offset: -1px }

.counted-in { flex: 0 1 auto; height: auto }

.pair-grid { table-layout: fixed; border-collapse: separate; border-spacing: 3px; font-size: 0.75rem }
.pair-grid th { color: var(--muted-foreground); font-weight: 500 }
.pair-grid :is(th, td) { height: auto; padding: 0.25rem 0; border: 0; font-size: inherit; text-align: center; white-space: normal }
.pair-grid tbody td { padding-block: 0.875rem; border-radius: var(--radius); background: var(--tint); color: var(--ink); font-weight: 600 }
.pair-grid svg { display: block; margin: 0 auto 0.2rem }

.with-aside { display: grid; gap: 2.5rem; align-items: start }
@media (width >= 68rem) { .with-aside { grid-template-columns: minmax(0, 1fr) 21rem } }

.callout { border-color: transparent; background: var(--selected) }
.progress { display: flex; flex-wrap: wrap; align-items: center; gap: 1rem 2rem }
.progress > .stack { flex: 1 1 14rem; --gap: 0.625rem }
.progress progress { width: 100% }
.prose { white-space: pre-line }
.list-title { margin-top: 0.75rem }

/* A row's link covers the whole row. */
.questions li { position: relative }
.questions li > div { min-width: 9rem }  /* so that marks wrap before they squeeze the name */
.questions a { color: inherit; font-weight: 600; text-decoration: none }
.questions a::after { position: absolute; inset: 0; content: "" }
.questions li:hover a { color: var(--primary-text) }

/* The layout lists a begun answer whose form has gone in a `draft`, just above the screen. */
.answering, .draft:has(~ .answering) { width: 100%; max-width: 42rem; margin-inline: auto }
.draft:has(~ .answering) { padding: 1rem; border: 1px solid var(--border); border-radius: var(--radius); background: var(--muted) }
.draft:has(~ .answering) button { background: var(--background); box-shadow: inset 0 0 0 1px var(--input) }

.decisions { max-width: 46rem }
.decision { justify-items: start; align-items: start; --gap: 0.625rem }
.decision :is(h2, p) { margin: 0 }

/* ## What the tables of results share */

.feature-link { color: inherit; font-weight: 600; text-decoration: none }
.feature-link:hover { color: var(--primary-text); text-decoration: underline }

/* A table or a badge keeps its text on one line, so a name in one needs `wraps`. The others here
   hold names too, but data_table draws them, and they can't be given a class. */
.wraps,
.matrix .tile-cell::before,  /* a tile's label, on a card */
.matrix th:nth-child(n + 3) *,  /* the tiles' headings, which follow Feature and Needed by */
.with-earlier th:not(:has(button))  /* the rounds' headings, which have no button to sort by */
{ white-space: normal; overflow-wrap: anywhere }

/* A tile's "!" sticks out of its corner by this much, and a cell would cut that off. */
:root { --mark-overhang: 0.25rem }
.matrix .tile-cell, .side-cell { padding-inline-end: var(--mark-overhang) }

/* ## The leading reading in each department */

.matrix .two-lines { min-width: 10.5rem }
.sole-dependent { display: inline-block; width: max-content; max-width: 9rem }
@media screen { .matrix.cut-off { mask-image: linear-gradient(to left, transparent, #000 4rem) } }

/* On a screen of up to 48rem, data_table draws cards, and puts each cell's label in its padding. */
@media print, (width > 48rem) {
  .matrix td.tile-cell { padding: 0.4rem 0.3rem }
  .matrix th:nth-child(n + 3) { padding-inline-start: 0.9rem }  /* in line with a tile's words */
}

/* ## What changed */

.changes .side { vertical-align: top }
.side-cell { max-width: 16rem }
@media (width >= 40rem) { .changes td.side { width: 28%; padding-inline-end: 0 } }

/* On the narrowest cards the department takes a whole line, so that the two sides share the next. */
@media (width < 22rem) { .changes td:has(.department) { flex-basis: 100% } }

/* ## Turnout */

.turnout { max-width: 32rem }

/* ## By department, on a feature's screen */

/* The names are pinned, so they wrap before they'd leave a tile no room. */
.by-department strong { display: block; width: max-content; max-width: min(18rem, 33vw); padding-block: 0.375rem }
.by-department .bar { min-width: 10rem }

/* The earlier round's column mustn't push the last count out of sight. */
.with-earlier .bar { min-width: 4rem }
.with-earlier :is(th, td):not(:first-child, :last-child) { padding-inline: 0.5rem }
