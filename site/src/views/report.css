.report {
  display: grid;
  grid-template-columns: minmax(0, 1fr);
  gap: 1.75rem;
  width: min(100%, 56rem);
  margin-inline: auto;
  padding: clamp(1rem, 4vw, 2.5rem);
}

header {
  display: flex;
  flex-wrap: wrap;
  align-items: center;
  justify-content: space-between;
  gap: 1rem;
  padding-bottom: 1rem;
  border-bottom: 3px double var(--foreground);
}

h2 { font-size: 1.5rem; }
h3 { margin-bottom: 0.6rem; break-after: avoid; }
p { margin: 0; }
.stats { align-items: end; margin: 0; }
.stats > div { padding-top: 0; border: 0; }
.five { grid-template-columns: repeat(auto-fit, minmax(7.5rem, 1fr)); column-gap: 1rem; }
.five dd { font-size: 1.4rem; }
hgroup, li { overflow-wrap: anywhere; }

.kicker,
.stamp {
  font-size: 0.8rem;
  font-weight: 700;
  letter-spacing: 0.09em;
  text-transform: uppercase;
}

.stamp {
  padding: 0.35rem 0.8rem;
  border: 4px double;
  border-radius: 0.4rem;
  color: var(--stop-sign);
  rotate: -4deg;
}

.stamp.finished { color: var(--primary-text); }

ul {
  display: grid;
  gap: 0.75rem;
  margin: 0;
  padding-inline-start: 1.1rem;
}

li { break-inside: avoid; }

/* A reading in kilometers can have eight digits. */
@media (width < 34rem) {
  .stats dd { font-size: 1.4rem; }
}

@media print {
  .report {
    width: 100%;
    padding: 0;
    border: 0;
    box-shadow: none;
  }
}
