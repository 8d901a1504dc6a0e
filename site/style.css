@import "stet/look";

@palette { color: #b93a2d; gray: warm }

:root {
  --font-heading: "Iowan Old Style", "Palatino Linotype", Palatino, Georgia, serif;
  --paper: #faf4e6;
  --iron: #39404c;
  --red: #b93a2d;
  --green: #26704a;
  --blue: #1d5fc4;
}

body, .page { background: var(--paper); }
h2, h3 { font-family: var(--font-heading); }
h1, h2, h3, p { margin: 0; }

.page {
  display: grid;
  grid-template: auto 1fr / minmax(0, 1fr);
  gap: 0.75rem;
  min-height: 100dvh;
  padding: 0.75rem 1rem 1rem;
}

.masthead {
  display: flex;
  flex-wrap: wrap;
  align-items: center;
  gap: 0.4rem 1rem;
}

h1 {
  margin-right: auto;
  color: var(--red);
  font-size: 1.7rem;
}

main {
  display: grid;
  grid-template:
    "brief stage report" auto
    "tray stage report" 1fr
    "strip strip strip" auto / 14.5rem minmax(0, 1fr) 18rem;
  gap: 0.6rem 1rem;
}

.brief { grid-area: brief; }
.brief h2 { font-size: 1.4rem; }
.brief p { font-size: 0.85rem; line-height: 1.35; color: #5f5443; }

/* A link's question is about a track that the player may not have seen lately, so it keeps clear. */
.opening-link dialog.confirm { margin-bottom: 0.5rem; }

/* On a narrow screen, the box goes just under the table, so that both are in view. */
@media (max-width: 64rem) {
  .page { min-height: 0; max-width: 46rem; margin-inline: auto; padding: 0.6rem; }
  .masthead { column-gap: 0; }
  h1 { flex: 1; font-size: min(1.3rem, 5.8vw); }
  main { grid-template: "brief" "stage" "tray" "strip" "report" / minmax(0, 1fr); }
  .brief h2 { font-size: 1.15rem; }
}
