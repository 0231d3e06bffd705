.answering { --gap: 1.5rem }
.answering h1 { margin-block: 0.5rem 0.375rem; font-size: 1.75rem }
.answering hgroup p { font-size: 1rem }

.steps { display: grid; grid-template-columns: repeat(auto-fit, minmax(0.5rem, 1fr)); gap: 0 0.25rem }
.steps a { height: 1.5rem; border-block: 0.5rem solid transparent; border-radius: 2px; background: var(--mark, var(--accent)) padding-box }
.steps a:hover, .steps a[aria-current] { border-block-width: 0.3rem }
.steps a[aria-current]:not([data-reading]) { --mark: var(--input) }
.steps a[data-reading=set_aside] { background: repeating-linear-gradient(135deg, var(--mark) 0 2px, transparent 2px 5px) padding-box }
