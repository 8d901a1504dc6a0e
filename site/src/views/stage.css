.stage {
  grid-area: stage;
  position: relative;
  overflow: hidden;
  border-radius: 1rem;
  background: linear-gradient(#a9d6ea, #dcedef 55%, #f3ecd9);
}

.range { position: absolute; top: 14%; width: 100%; height: 86%; fill: #6f9fc026; }
.window { position: absolute; inset: 0; container-type: size; }

/* The picture is as large as its frame, so that its viewBox keeps the table in the middle. */
.scene { width: 100cqw; height: 100cqh; user-select: none; }

.viewpoint {
  position: absolute;
  left: 0.6rem;
  bottom: 0.6rem;
  display: flex;
  flex-wrap: wrap;
  gap: 0.9rem;
  max-width: calc(100% - 7.7rem);  /* The rest is for the zoom buttons. */
  padding: 0.3rem 0.75rem;
  border-radius: 2rem;
  background: #fffd;
}

.viewpoint label {
  display: flex;
  align-items: center;
  gap: 0.45rem;
  font-size: 0.8rem;
  font-weight: 600;
}

.viewpoint [type="range"] { width: 7rem; }

/* It lies over the top of the table, and stays on the screen when that's scrolled away. */
.refusal {
  grid-area: stage / stage / -1;
  align-self: start;
  position: sticky;
  top: 0;
  z-index: 10;
  padding: 0.6rem 0.6rem 0;
  display: grid;
  justify-items: center;
  pointer-events: none;
}

.refusal p {
  padding: 0.45rem 0.9rem;
  border-radius: 0.6rem;
  background: var(--red);
  color: white;
  font-weight: 600;
}

@media (max-width: 64rem) {
  .stage { width: 100%; aspect-ratio: 8 / 7; max-height: max(60dvh, 19rem); }
}

@media (max-width: 40rem) {
  .viewpoint { gap: 0 0.5rem; padding-inline: 0.5rem; border-radius: 1.05rem; }
  .viewpoint label { gap: 0.3rem; font-size: 0.7rem; }
  .viewpoint [type="range"] { width: 4.2rem; }
}
