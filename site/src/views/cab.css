.cab {
  display: flex;
  flex-wrap: wrap;
  align-items: center;
  gap: 0.3rem 1.5rem;
  margin-bottom: 1rem;
  padding: 0.4rem 1rem;
  border-radius: calc(var(--radius) * 1.5);
  background: light-dark(#e6dcc3, #2c281e);
}

p {
  flex: 1 1 18rem;
  max-width: 36rem;
  margin: 0.4rem auto 0.4rem 0;
}

.slips {
  display: flex;
  gap: 0.8rem;
  padding: 0.35rem;
  overflow-x: auto;
}

.slip {
  display: grid;
  flex: none;
  gap: 0;
  width: 9rem;
  padding: 0.4rem 0.6rem 0.7rem;
  border-radius: 0;
  /* The lower edge is torn, like a till roll's. */
  background: conic-gradient(from 135deg at 50% calc(100% - 5px), #0000 90deg, #fffdf5 0) 0 0 / 10px 100%;
  color: #26241f;
  font: 0.78rem/1.35 ui-monospace, Menlo, Consolas, "Liberation Mono", monospace;
  filter: drop-shadow(0 1px 1px #0005);
  rotate: -1.5deg;
  transition: rotate 0.15s;
}

.slip:nth-child(even) { rotate: 1.5deg; }
.slip:hover { rotate: 0deg; }

.slip small {
  color: #6b6659;
  font-size: 0.68rem;
  text-transform: uppercase;
}
