.back { display: inline-flex; align-items: center; gap: 0.25rem; margin-bottom: 0.5rem; text-decoration: none; overflow-wrap: anywhere }
.summary h2 { display: flex; align-items: center; gap: 0.5rem; font-size: 1.125rem }
.summary :global(.bar) { height: 1.5rem; border-radius: var(--radius) }
.legend { display: flex; flex-wrap: wrap; gap: 0.5rem 1.5rem; margin: 0; padding: 0; list-style: none; font-weight: 600 }
.legend li { display: flex; align-items: center; gap: 0.4rem; margin: 0 }
