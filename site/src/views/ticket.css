h3 { font-size: 1.6rem; color: var(--green); }
p { font-size: 0.875rem; }

.departures {
  padding: 0.55rem 0.7rem;
  border-radius: 0.4rem;
  background: #23262d;
  color: #ffcf5c;
  font-family: ui-monospace, monospace;
}

.controls { display: grid; grid-template-columns: 1fr 1fr; gap: 0.4rem; }
