ol { display: grid; gap: 1rem; margin: 0; padding: 0; list-style: none; counter-reset: step }
li { display: grid; grid-template-columns: auto 1fr; gap: 0 .75rem; margin: 0; counter-increment: step }

li::before {
  content: counter(step);
  grid-row: span 2;
  width: 1.6rem;
  height: 1.6rem;
  border-radius: 50%;
  background: color-mix(in srgb, var(--primary) 14%, transparent);
  color: var(--primary-text);
  font: 700 .9rem / 1.6rem var(--font-heading);
  text-align: center;
}
