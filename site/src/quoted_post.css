.quote { display: grid; justify-items: start; gap: .15rem; color: var(--muted-foreground); overflow-wrap: anywhere }
a { font-size: .875rem; font-weight: 600 }
p { justify-self: stretch; max-width: none; margin: 0; white-space: pre-wrap }
small { font-style: italic }
