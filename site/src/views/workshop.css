.workshop { display: grid; gap: 0.4rem; font-size: 0.875rem; }

.advice, .suggestion, .no-repair {
  display: grid;
  gap: 0.4rem;
  padding: 0.6rem 0.7rem;
  border-radius: 0.6rem;
  background: #e8f0fc;
}

h4 { margin: 0; font-size: 0.9rem; color: var(--blue); }
ul { margin: 0; padding-left: 1rem; }
li { margin: 0.1rem 0; }
.suggestion p { font-weight: 600; }
small { font-size: 0.8rem; color: inherit; }
.choices { display: flex; flex-wrap: wrap; gap: 0.3rem; }
