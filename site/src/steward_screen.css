h2 a { color: inherit; text-decoration: none; overflow-wrap: anywhere }
h2 a:hover { text-decoration: underline }

.seats { display: grid; grid-template-columns: repeat(3, minmax(0, 1fr)); gap: .6rem; margin: 0; padding: 0; list-style: none }
.seats li {
  display: flex;
  flex-direction: column;
  align-items: center;
  margin: 0;
  padding: .9rem .4rem;
  border: 1px solid var(--border);
  border-radius: 8px;
  text-align: center;
}
.seats :global(svg) { width: 1.75rem; height: 1.75rem; margin-bottom: .3rem; stroke-width: 1.5 }
.seats button { margin-top: .5rem }

.seats .voted { border-color: transparent; background: color-mix(in srgb, var(--primary) 14%, transparent); color: var(--primary-text) }
.seats .late { border-color: var(--summons); background: var(--summons-soft) }
.seats .vacant { border-style: dashed; color: var(--muted-foreground) }
