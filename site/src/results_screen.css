.sole-needs { display: grid; grid-template-columns: repeat(auto-fill, minmax(min(17rem, 100%), 1fr)); gap: 1rem; margin: 0; padding: 0; list-style: none }
.sole-needs li { position: relative; display: grid; align-content: start; gap: 0.625rem; margin: 0 }
.sole-needs li:hover { border-color: var(--primary) }
.sole-needs h3 { margin: 0; font-size: 1.0625rem }
.sole-needs a { color: inherit; text-decoration: none }
.sole-needs a::after { position: absolute; inset: 0; content: "" }
.sole-needs p { margin: 0; color: var(--muted-foreground) }
.owner { display: flex; align-items: center; gap: 0.4rem; font-weight: 600 }
.footnote { font-size: 0.8125rem }
