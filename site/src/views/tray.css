.tray {
  grid-area: tray;
  display: grid;
  gap: 0.6rem;
  align-content: start;
}

.box {
  display: grid;
  grid-template-columns: 1fr 1fr;
  gap: 0.4rem;
  padding: 0.5rem;
  border-radius: 1rem;
  background: linear-gradient(#c9483a, #ab3529);
  box-shadow: 0 4px 0 #7e251c;
  margin-bottom: 4px;
}

.compartment {
  display: flex;
  flex-wrap: wrap;
  gap: 0.3rem 0.4rem;
  padding: 0.4rem 0.45rem 0.55rem;
  border-radius: 0.6rem;
  background: #f1dfbd;
  box-shadow: inset 0 2px 5px #5a2a1055;
}

.holds-curve, .holds-ramp { grid-column: span 2; }

h3 {
  display: flex;
  justify-content: space-between;
  align-items: baseline;
  width: 100%;
  font: 600 0.8rem var(--font-sans);
  color: #5d4322;
  white-space: nowrap;
}

.spare { font-size: 1.05rem; color: var(--iron); }
.used-up .spare { color: #75603f; font-weight: 400; }

.piece {
  position: relative;
  flex: 1;
  display: grid;
  justify-items: center;
  gap: 0.15rem;
  padding: 0.45rem 0 0.3rem;
  border-radius: 0.5rem;
  background: #fffaf0;
  box-shadow: 0 2px 0 #c7a972;
  font-size: 0.85rem;
  font-weight: 600;
  touch-action: manipulation;
}

.piece:hover:enabled { background: white; translate: 0 -1px; }
.piece:active:enabled { translate: 0 2px; box-shadow: none; }
.piece:disabled { background: none; box-shadow: none; opacity: 0.4; }

.tools {
  display: grid;
  grid-template-columns: 1fr 1fr;
  gap: 0.4rem;
}

.tools button { padding-inline: 0.3rem; white-space: nowrap; }

@media (max-height: 47rem) {
  .box { --icon-width: 1.7rem; }
  .compartment { row-gap: 0; padding-block: 0.1rem 0.45rem; }
  .piece { padding-block: 0.3rem 0.1rem; }
}

@media (max-width: 64rem) {
  .box { --icon-width: 2.2rem; grid-template-columns: 1fr 1fr 1.2fr 1.2fr 1fr 1fr; gap: 0.25rem; padding: 0.3rem; }
  .compartment { gap: 0.2rem; padding: 0.25rem 0.25rem 0.4rem; }
  h3, .piece { font-size: 0.7rem; }
  .spare { font-size: 0.85rem; }
  .tools { grid-template-columns: repeat(4, auto); }
  .tools button { font-size: 0.8rem; }
}
