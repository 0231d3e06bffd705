form { position: relative; gap: 1.125rem }

.feelings { display: grid; grid-template-columns: repeat(3, 1fr); gap: 0.625rem; padding: 0; border: 0 }
.feelings legend { margin-bottom: 0.625rem; padding: 0; font-size: 1.0625rem; font-weight: 400 }
.feelings label {
  position: relative; display: grid; grid-template-columns: none; justify-items: center; gap: 0.375rem; padding: 0.875rem 0.25rem;
  border: 1px solid var(--input); border-radius: calc(var(--radius) * 1.5); font-weight: 500; cursor: pointer;
}
.feelings label:hover { background: var(--muted) }
.feelings label:has(:checked) { border-color: var(--primary); box-shadow: 0 0 0 1px var(--primary); background: var(--selected); color: var(--primary-text) }
.feelings label:has(:focus-visible) { outline: 2px solid var(--ring); outline-offset: 3px }
.feelings input { position: absolute; inset: 0; width: 100%; height: 100%; margin: 0; opacity: 0; cursor: pointer }
.feelings :global(svg) { width: 2rem; height: 2rem; stroke-width: 1.5 }
.feelings :global(.field-error) { grid-column: 1 / -1; order: 1 }

.preview { display: flex; max-width: none; margin: 0; align-items: center; gap: 0.75rem; min-height: 3.25rem; padding: 0.625rem 0.875rem; border-radius: var(--radius); background: var(--muted) }
.quote { padding-inline-start: 0.875rem; border-inline-start: 3px solid var(--input) }
.quote p { margin: 0 }
.withdraw { margin-inline-end: auto }
.keys { margin: 0; color: var(--muted-foreground); font-size: 0.8125rem }
.changed { display: grid; justify-items: start; gap: 0.5rem }
.changed p { margin: 0 }
