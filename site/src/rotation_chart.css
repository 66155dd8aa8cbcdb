ul { display: grid; gap: .75rem; margin: 0; padding: 0; list-style: none }
li { display: grid; grid-template-columns: 1fr auto; gap: .25rem; margin: 0; font-size: .875rem }

.bar { grid-column: 1 / -1; height: .6rem; border-radius: .3rem; background: color-mix(in srgb, var(--primary) 35%, transparent) }
.mine .bar { background: var(--primary) }
