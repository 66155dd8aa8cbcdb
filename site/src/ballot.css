.ballot { position: sticky; top: 5rem }

.choices { display: grid; grid-template-columns: 1fr 1fr; gap: .75rem }
.choices button { flex-direction: column; gap: .4rem; height: auto; padding: 1rem; border: 1px solid var(--primary); background: none; color: var(--primary-text); font-size: 1rem; font-weight: 600 }
.choices button:hover { background: var(--accent) }
.choices :global(svg) { width: 1.5rem; height: 1.5rem }

.link { font-size: inherit }
