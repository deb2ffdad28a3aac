.route-map {
  display: grid;
  grid-template-columns: repeat(auto-fit, minmax(min(100%, 16rem), 1fr));
  padding: 0;
  overflow: hidden;
}

svg {
  width: 100%;
  height: 100%;
  background: light-dark(#e2edf0, #141c20);
}

polygon,
line,
path,
circle { vector-effect: non-scaling-stroke; }

polygon {
  fill: light-dark(#f5f1e6, #2b2c29);
  stroke: light-dark(#cfc9b8, #484a45);
  stroke-linejoin: round;
}

polygon.suggested { fill: light-dark(#f9d5d0, #542b28); }

polygon.visited {
  fill: color-mix(in srgb, var(--state) 72%, var(--card));
  stroke: var(--card);
}

line {
  stroke: var(--foreground);
  stroke-width: 2.5;
}

line,
.leader { pointer-events: none; }

line.broken {
  stroke: var(--stop-sign);
  stroke-dasharray: 5 4;
}

circle { fill: white; stroke: #1c1c1a; stroke-width: 1.5; }

.leader path { stroke: var(--foreground); stroke-width: 1; }
.leader circle { stroke-width: 1; }

text {
  fill: #1c1c1a;
  font-weight: 700;
  text-anchor: middle;
  dominant-baseline: central;
}

.maybe circle { stroke: #bd2a22; stroke-dasharray: 3 2; }
.maybe text { fill: #bd2a22; }

.tally { padding: 1rem; }

dl {
  display: grid;
  grid-template-columns: 1fr;
  gap: 0.55rem;
  margin: 0.7rem 0 0;
}

dl > div {
  display: grid;
  grid-template-columns: 1fr auto;
  gap: 0.15rem 0.5rem;
}

dt { color: inherit; font-size: inherit; }
dd { margin: 0; font-weight: 600; font-variant-numeric: tabular-nums; }
.bar { grid-column: 1 / -1; }
.bar .unsure { background: var(--barricade); }

.sum {
  padding-top: 0.4rem;
  font-weight: 700;
}
