.tile {
  position: relative; display: grid; align-content: center; gap: 0.0625rem; min-width: 6.5rem; min-height: 3rem; padding: 0.3rem 0.6rem;
  border-radius: var(--radius); background: var(--tint, var(--muted)); text-align: start;
}
.tile:not(:has(b)) { background: none }
.tile b { display: flex; align-items: center; gap: 0.3rem; color: var(--ink); font-size: 0.8125rem; font-weight: 600 }
.tile b :global(svg) { width: 0.875rem; height: 0.875rem }
.tile small { color: var(--ink, var(--muted-foreground)); font-size: 0.75rem; white-space: normal }
.needed { box-shadow: inset 0 0 0 1.5px var(--foreground) }

.need-mark { display: inline-grid; flex: none; place-items: center; width: 1rem; height: 1rem; border-radius: 50%; background: var(--foreground); color: var(--background); print-color-adjust: exact }
.need-mark::before { content: "!"; font-size: 0.75rem; font-weight: 700; line-height: 1 }
.tile .need-mark { position: absolute; inset-block-start: 0; inset-inline-end: 0; margin: calc(-1 * var(--mark-overhang)) }

.bar { display: flex; gap: 2px; width: 100%; min-width: 6rem; height: 0.75rem; overflow: hidden; border-radius: 3px; print-color-adjust: exact }
.bar:empty { background: var(--secondary) }
.bar span { flex-basis: 0; background: var(--mark) }
