.search { display: flex; flex-direction: row; gap: .5rem }
.search input { flex: 1; min-width: 0 }

.threads { margin: 0; padding: 0; list-style: none }
.threads li { position: relative; display: grid; gap: .35rem; margin: 0; padding: 1.1rem 0; border-bottom: 1px solid var(--border); overflow-wrap: anywhere }

.threads h2 { margin: 0 }

/* The title's link covers its whole row. */
.threads a { color: inherit; text-decoration: none }
.threads a::after { content: ""; position: absolute; inset: 0 }
.threads a:hover { color: var(--primary-text) }

.opening { margin: 0; display: -webkit-box; -webkit-box-orient: vertical; -webkit-line-clamp: 2; overflow: hidden }
.activity { display: flex; align-items: center; gap: .6rem; margin-top: .2rem }
.writers { display: flex; flex: none; gap: 2px }
.writers > :global(*) { width: 1.5rem; height: 1.5rem; font-size: .6rem }
.activity .badge { flex: none; margin-inline-start: auto }
