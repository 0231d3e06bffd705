.welcome { display: grid; align-content: center; gap: 2rem 5rem; max-width: 64rem; min-height: 100dvh; margin-inline: auto; padding: 2rem 1.25rem }
.name { display: flex; align-items: center; gap: 0.5rem; color: var(--primary-text); font-size: 1rem; font-weight: 700 }
h1 { font-size: clamp(1.75rem, 4vw, 2.75rem); line-height: 1.1 }
.lede { color: var(--muted-foreground); font-size: 1.0625rem }
.pairs { max-width: 26rem }

@media (width >= 52rem) {
  .welcome { grid-template-columns: minmax(0, 1fr) 23rem }
  .door { grid-area: 1 / 2 / 3; align-self: center }
}
