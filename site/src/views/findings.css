.finding {
  display: grid;
  grid-template-columns: auto minmax(0, 1fr);
  gap: 0.2rem 0.55rem;
  margin-block: 0.25rem;
  padding: 0.7rem 0.8rem;
  border: 1px solid color-mix(in srgb, var(--tint) 45%, var(--card));
  border-radius: var(--radius);
  background: color-mix(in srgb, var(--tint) 10%, var(--card));
  color: var(--ink);
  font-size: 0.875rem;
  overflow-wrap: anywhere;
}

.blocker { --tint: #e5483d; --ink: var(--stop-sign); }
.question { --tint: #f0ab14; --ink: var(--caution); }
.explained { --tint: #9a9a92; --ink: var(--muted-foreground); }

.finding > :global(svg) { margin-top: 0.1rem; }

h3 {
  margin: 0;
  color: inherit;
  font-size: 0.95rem;
}

.finding > :is(p, div, form) {
  grid-column: 2;
  margin: 0;
  color: var(--foreground);
}

.finding > :is(div, form) {
  gap: 0.4rem;
  margin-top: 0.3rem;
}

q { font-style: italic; }
