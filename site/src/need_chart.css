select { width: auto; max-width: 100% }
.need-chart { margin: 0; padding: 0; list-style: none }
.line { display: grid; grid-template-columns: minmax(0, 16rem) minmax(0, 1fr) minmax(0, 1fr); max-width: none; margin: 0 }
.need-chart .line:hover { background: var(--muted) }
.name { display: flex; flex-wrap: wrap; align-items: baseline; gap: 0 0.5rem; padding-block: 0.45rem; overflow-wrap: anywhere }
.name a { color: inherit; font-weight: 600; text-decoration: none }
.name small { color: var(--muted-foreground) }

.missed, .enjoyed { display: flex; align-items: center; gap: 0.4rem; color: var(--ink); font-size: 0.8125rem; font-variant-numeric: tabular-nums }
.missed { justify-content: end; border-inline-end: 1px solid var(--foreground) }
.key > [data-reading] { padding-inline: 0.5rem; border: 0; font-weight: 600 }

/* A full bar leaves room for its figure. */
i { flex: none; width: calc((100% - 2.75rem) * var(--percent) / 100); height: 1.125rem; background: var(--mark); print-color-adjust: exact }

@media (width < 40rem) {
  .line { grid-template-columns: minmax(0, 1fr) minmax(0, 1fr) }
  .line > :first-child { grid-column: 1 / -1 }
}
