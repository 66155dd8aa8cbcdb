.welcome { display: grid; align-content: center; gap: 2rem 5rem; max-width: 62rem; min-height: 100dvh; margin-inline: auto; padding: 2rem 1.25rem }

.chairs { display: flex; gap: .25rem; color: var(--primary-text) }
.chairs :global(svg) { width: 3.5rem; height: 3.5rem; stroke-width: 1.25 }
.chairs :global(svg:last-child) { color: var(--summons) }

.pitch h1 { font-size: 3rem }
.tagline { font-size: 1.2rem; color: var(--muted-foreground) }

@media (min-width: 52rem) {
  .welcome { grid-template-columns: 1fr 24rem }
  .door { grid-row: span 2; align-self: center }
}
