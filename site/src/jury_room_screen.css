article.flagged { border-color: var(--summons); box-shadow: 0 0 0 4px var(--summons-soft) }

.complaint { display: grid }
.complaint blockquote { margin-top: .6rem; white-space: pre-wrap; overflow-wrap: anywhere }

.title { overflow-wrap: anywhere }
