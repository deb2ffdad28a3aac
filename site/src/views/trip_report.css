p { margin: 0; }

footer {
  display: grid;
  grid-template-columns: 2fr 1fr;
  gap: 2rem;
  padding-top: 2rem;
  break-inside: avoid;
}

footer span {
  border-top: 1px solid;
  color: var(--muted-foreground);
  font-size: 0.8rem;
}
