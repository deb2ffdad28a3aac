header {
  display: flex;
  align-items: baseline;
  justify-content: space-between;
  margin: 0;
}

ol {
  margin: 0;
  padding: 0;
  list-style: none;
}

li { margin: 0; }

.paper {
  position: relative;
  display: grid;
  grid-template-columns: 4.9rem 1.9rem minmax(0, 1fr) auto auto;
  align-items: center;
  gap: 0 0.6rem;
  padding: 0.45rem 0;
  border-radius: var(--radius);
}

.paper.chosen { background: var(--muted); }

/* The road that joins the markers. */
.paper::before {
  content: "";
  position: absolute;
  inset: 0 auto 0 calc(6.45rem - 1.5px);
  width: 3px;
  background: var(--border);
}

li:first-child .paper::before { top: 50%; }
li:last-child .paper::before { bottom: 50%; }

.odometer {
  padding: 0.15rem 0;
  border-radius: 0.3rem;
  background: linear-gradient(#111514, #39403e 50%, #111514);
  box-shadow: 0 0 0 1px #39403e;
  color: #f5f2e8;
  font: 600 0.8rem/1.4 ui-monospace, Menlo, Consolas, "Liberation Mono", monospace;
  text-align: center;
}

.marker {
  position: relative;
  display: grid;
  place-items: center;
  height: 1.9rem;
  border: 2px solid var(--state);
  border-radius: 50%;
  background: var(--state);
  color: white;
}

.marker.hollow {
  background: var(--card);
  color: var(--foreground);
}

.words {
  display: grid;
  line-height: 1.3;
  overflow-wrap: anywhere;
}

header small,
.words small,
.tank-level { color: var(--muted-foreground); }

.tank-level {
  --state: var(--fuel);
  display: grid;
  gap: 2px;
  width: 3.8rem;
  font-size: 0.75rem;
  text-align: end;
  white-space: nowrap;
}

.buttons { display: flex; }
.buttons button { color: var(--muted-foreground); }

@media (width < 34rem) {
  .paper { grid-template-columns: 4.9rem 1.9rem minmax(0, 1fr) auto; }
  header small, .tank-level { display: none; }
}
