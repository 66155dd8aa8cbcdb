.post {
  display: grid;
  gap: .6rem;
  padding: 1rem 1.25rem 1.25rem;
  border: 1px solid var(--border);
  border-radius: calc(var(--radius) * 1.5);
  background: var(--card);
  scroll-margin-block: 6rem;
}
.post > :global(*) { max-width: none; margin: 0 }
.post:target { border-color: var(--primary) }

.post header :global(button) { flex: none; color: var(--muted-foreground) }
header { display: flex; flex-wrap: wrap; align-items: center; gap: .25rem .65rem }
.byline { display: flex; flex: 1 1 7rem; flex-wrap: wrap; align-items: baseline; gap: 0 .6rem; overflow-wrap: anywhere }

/* Where they'd crowd the name, the buttons move down together. */
.buttons { display: flex; margin-inline-start: auto }

.body { font-size: 1rem; line-height: 1.6; white-space: pre-wrap; overflow-wrap: anywhere }

.review { display: flex; align-items: center; gap: .5rem; font-size: .875rem; color: var(--muted-foreground) }
.review :global(svg) { flex: none }
.waiting { padding: .5rem .75rem; border-radius: 6px; background: var(--summons-soft); color: var(--foreground) }
.post:has(.hidden-post, .withdrawn) { border-style: dashed; background: none }
