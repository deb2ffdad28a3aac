header {
  display: flex;
  flex-wrap: wrap;
  align-items: baseline;
  gap: 0.2rem 0.9rem;
  margin-bottom: 1.2rem;
}

h2 { margin-inline-end: auto; }

@media (width < 34rem) {
  h2 { flex-basis: 100%; }
}

small,
.scale,
.ends {
  color: var(--muted-foreground);
  font-size: 0.75rem;
}

.key-line,
.key-band {
  display: inline-block;
  width: 1rem;
  margin-inline-end: 0.35rem;
  background: var(--fuel);
  vertical-align: middle;
}

.key-line { height: 2px; }
.key-band { height: 0.6rem; opacity: 0.22; }

.chart {
  display: grid;
  grid-template-columns: 1.4rem minmax(0, 1fr);
  row-gap: 0.3rem;
}

.scale {
  display: grid;
  align-content: space-between;
  margin-block: -0.5em;
  font-weight: 700;
  line-height: 1;
}

.tank {
  position: relative;
  height: 6.5rem;
  border-block: 1px solid var(--border);
  background: linear-gradient(var(--border) 0 0) center / 100% 1px no-repeat;
}

svg {
  display: block;
  width: 100%;
  height: 100%;
}

polygon { fill: var(--fuel); opacity: 0.22; }

polyline {
  fill: none;
  stroke: var(--fuel);
  stroke-width: 2;
  vector-effect: non-scaling-stroke;
}

.pump {
  position: absolute;
  display: grid;
  place-items: center;
  width: 1.5rem;
  height: 1.5rem;
  border: 2px solid var(--fuel);
  border-radius: 50%;
  background: var(--card);
  color: var(--fuel);
  font-size: 0.7rem;
  translate: -50% -50%;
}

.pump.questioned {
  border-color: #b87a00;
  background: #f7c548;
  color: #2b1d00;
}

.road,
.ends {
  display: flex;
  grid-column: 2;
  justify-content: space-between;
}

.road {
  height: 2rem;
  overflow: hidden;
  border-radius: 0.4rem;
}

.visit {
  container-type: inline-size;
  display: grid;
  place-items: center;
  background: repeating-linear-gradient(90deg, #fff8 0 7px, #0000 7px 14px) center / 100% 2px no-repeat var(--state);
  box-shadow: inset -1px 0 var(--card);
  color: white;
  font-size: 0.8rem;
  font-weight: 700;
}

/* The road would clip a ring that was outside the visit. */
.visit:focus-visible {
  outline: 3px solid var(--foreground);
  outline-offset: -3px;
}

.visit.unconfirmed {
  --state: #bd2a22;
  background: var(--barricade);
}

.visit span {
  padding-inline: 0.3rem;
  border-radius: 0.25rem;
  background: var(--state);
}

@container (width < 1.9rem) {
  .visit span { padding: 0; font-size: 0.65rem; }
}

@container (width < 1.1rem) {
  .visit span { opacity: 0; }
}
