@import "stet/look";

/* The green of a highway sign. */
@palette { color: #0b6b47; gray: warm }

:root {
  --radius: 0.55rem;
  --sign: #0a5239;
  --desk: light-dark(#f3f0e8, #121413);
  --fuel: light-dark(#1d7f8c, #54c2d0);
  --stop-sign: light-dark(#bd2a22, #ff8a80);
  --caution: light-dark(#946000, #f2bd4b);
  --barricade: repeating-linear-gradient(-45deg, #e5483d99 0 5px, #e5483d22 5px 10px);
  --page-margin: max(clamp(0.6rem, 2vw, 1.5rem), 50vw - 46rem);
}

/* Red and amber are kept for problems, and white text can be read on each of these. */
.state-0 { --state: #73736e; }
.state-1 { --state: #2f68b5; }
.state-2 { --state: #24805a; }
.state-3 { --state: #7b52b3; }
.state-4 { --state: #96622f; }
.state-5 { --state: #19788f; }
.state-6 { --state: #a8457f; }
.state-7 { --state: #647a1e; }
.state-8 { --state: #4d5a7c; }

@media screen {
  body { background: var(--desk); }
}

h1 {
  font-size: clamp(1.25rem, 3vw, 1.7rem);
  overflow-wrap: anywhere;
}

h2 { font-size: 1rem; }

main {
  display: grid;
  grid-template-columns: minmax(0, 1fr);
  gap: 1rem;
  padding: 1rem var(--page-margin) 4rem;
}

.masthead {
  display: flex;
  flex-wrap: wrap;
  align-items: center;
  gap: 0.5rem;
  min-height: 3.5rem;
  padding: 0.5rem var(--page-margin);
  border-bottom: 3px solid #f2bd4b;
  background: var(--sign);
}

.wordmark {
  display: flex;
  align-items: center;
  gap: 0.5rem;
  margin-inline-end: auto;
  color: white;
  font-size: 1.1rem;
  font-weight: 700;
  line-height: 1.1;
}

.card { padding: 1rem; }

.workspace {
  display: grid;
  grid-template-columns: minmax(0, 1fr);
  align-items: start;
  gap: 1rem;
}

@media (width >= 54rem) {
  .workspace {
    grid-template: "form chart" auto "form timeline" auto "form map" 1fr / 20.5rem minmax(0, 1fr);
  }

  .form-column { grid-area: form; }
  .road-chart { grid-area: chart; }
  .timeline { grid-area: timeline; }
  .route-map { grid-area: map; }
}

@media (width >= 75rem) {
  .workspace {
    grid-template: "form chart map" auto "form timeline map" 1fr / 20.5rem minmax(0, 5fr) 3fr;
  }
}

/* The form stays at hand beside a long list, unless the window is too short to show all of it. */
@media (width >= 54rem) and (height >= 40rem) {
  .form-column {
    position: sticky;
    top: 1rem;
  }
}

.entry-form { gap: 0.75rem; }
.entry-form hgroup p { font-size: 0.85rem; }
.entry-form .segmented { display: flex; width: 100%; }
.entry-form button { flex: 1; }

.pair {
  display: grid;
  grid-auto-columns: minmax(0, 1fr);
  grid-auto-flow: column;
  align-items: start;
  gap: 0.6rem;
}

.field {
  display: grid;
  gap: 0.25rem;
}

.field input {
  width: 100%;
  min-width: 0;
}

/* This comes after the message that it answers. */
.go-without { order: 1; }

.bar {
  display: flex;
  height: 0.3rem;
  overflow: hidden;
  border-radius: 1rem;
  background: var(--muted);
}

.bar > * { background-color: var(--state); }

.trip-heading { justify-content: space-between; }

/* The look's gray buttons would be lost against the desk. */
:is(.trip-heading .row, .report-buttons, .finding .row) > button:not(.primary, .link, .ghost) {
  border: 1px solid var(--border);
  background: var(--card);

  &:hover { border-color: var(--muted-foreground); }
}

.report-buttons {
  justify-content: end;
  width: min(100%, 56rem);
  margin-inline: auto;
}

.report-buttons:has(.quarter-choice) { align-items: end; }

.quarter-choice {
  flex: 1 1 14rem;
  max-width: 24rem;
  margin-inline-end: auto;

  select { width: 100%; min-width: 0; }
}

/* A tap goes through a state's name, to the state under it. */
.tapped-name { pointer-events: none; }

.by-state small { display: block; white-space: normal; }

.by-state .total :is(th, td) {
  border-top: 2px solid var(--foreground);
  border-bottom: 0;
  color: var(--foreground);
  font-size: inherit;
  font-weight: 700;
  font-variant-numeric: tabular-nums;
}

.by-state .total td { text-align: end; }

@media (width < 34rem) {
  #readiness,
  .wordmark,
  .quarter-choice { flex-basis: 100%; max-width: none; }

  :is(.by-state, .by-trip) :is(th, td) {
    padding-inline: 0.2rem;
    font-size: 0.8rem;
    white-space: normal;
  }

  /* "Kilometers" needs the room that's kept for a sort arrow. */
  .by-state th:not([aria-sort$="ending"]) .table-icon { display: none; }
}

@media print {
  :root { color-scheme: light; }

  .masthead,
  .alert,
  .report-buttons,
  .form-column,
  [role="tablist"],
  main:has(.report) .trip-heading { display: none; }

  /* On paper a heading's sort arrow comes after it, and would push it off its figures. */
  .by-state .table-icon { display: none; }

  main { padding: 0; }
}
