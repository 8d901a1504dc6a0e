.strip { grid-area: strip; min-height: 6.4rem; }

/* Its height doesn't depend on what it says, or picking a piece would move them all. */
.caption {
  display: flex;
  align-items: center;
  gap: 0.2rem 0.6rem;
  height: 2.25rem;
  margin-bottom: 0.25rem;
  font-size: 0.85rem;
  color: #5f5443;
}

@media (max-width: 44rem) {
  .caption { display: grid; grid-template-columns: auto 1fr; place-items: center start; align-content: center; column-gap: 0.4rem; height: 3.6rem; }
  .caption p { grid-column: span 2; line-height: 1.25; }
  .caption button { padding-inline: min(0.6rem, 1.6vw); font-size: min(0.8rem, 3.5vw); }
}

.laid-piece {
  --icon-width: 1.8rem;
  --icon-wood: #fffaf0;
  display: grid;
  justify-items: center;
  gap: 0;
  padding: 0.25rem 0.05rem 0.05rem;
  border-radius: 0.4rem;
  color: #23262d;
  font-size: 0.7rem;
  font-weight: 700;
}

.laid-piece[aria-pressed="true"] { box-shadow: 0 0 0 3px var(--blue); }

.astray { position: relative; }

.astray::after {
  content: "✕";
  position: absolute;
  inset: 0;
  border: 2px dashed var(--red);
  border-radius: inherit;
  background: linear-gradient(#fff9 60%, transparent 60%);
  color: var(--red);
  font-size: 1.4rem;
  line-height: 1.5rem;
  text-align: center;
}

/* Each handle goes under its piece, so that the longest line fits in one row. */
.strip :global(ul) { gap: 0.2rem; }
.strip :global(li) { flex-direction: column-reverse; gap: 0; padding: 0; border: 0; background: none; }
.strip :global(li > button:not(.laid-piece)) { width: 100%; min-width: 0; height: 1.25rem; min-height: 0; padding: 4px 5px; opacity: 0.6; }
