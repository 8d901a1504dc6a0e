.report {
  grid-area: report;
  display: flex;
  flex-direction: column;
  gap: 0.8rem;
  overflow-y: auto;
}

/* Beside the table, a long report scrolls, and doesn't make the page taller. */
@media (width > 64rem) {
  .report { contain: size; }
}

h3 { font-size: 1.1rem; }
p { font-size: 0.875rem; color: #5f5443; }

.panel {
  display: grid;
  gap: 0.5rem;
  padding: 0.8rem 0.9rem 0.9rem;
  border: 1px solid #e4d7ba;
  border-radius: 0.8rem;
  background: #fffdf8;
  outline: none;
}

.panel.finished { border-color: var(--green); background: #edf7ea; }

.gauges { display: block; margin: 0; }

.gauges div {
  display: grid;
  grid-template-columns: auto 1fr;
  align-items: baseline;
  gap: 0;
  padding: 0.3rem 0;
  border-top: 1px solid #efe6d1;
}

dd { margin: 0; text-align: right; font-size: 1.1rem; font-weight: 700; color: var(--red); }
dd.exact { grid-column: span 2; font-size: 0.8rem; font-weight: 400; color: #5f5443; }
.met dd { color: var(--green); }

.goals { display: grid; gap: 0.4rem; margin: 0; padding: 0; }
.goals li { display: flex; align-items: center; gap: 0.5rem; margin: 0; font-size: 0.9rem; }
.goals small { margin-left: auto; padding: 0.05rem 0.5rem; border-radius: 1rem; font-weight: 600; color: #23262d; }

.tick {
  display: grid;
  place-content: center;
  width: 1.3rem;
  height: 1.3rem;
  border: 2px solid #b7a680;
  border-radius: 50%;
  font-size: 0.75rem;
}

.met .tick { border-color: var(--green); background: var(--green); color: white; }
