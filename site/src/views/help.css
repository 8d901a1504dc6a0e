.leaflet { width: min(42rem, 100vw - 2rem); max-width: none; }

header { display: flex; justify-content: space-between; align-items: center; }
h2 { font-size: 1.5rem; }
ul { margin: 0; padding-left: 1.1rem; }
li { margin: 0.35rem 0; }

.leaflet :global(dl.shortcuts) { columns: 2; column-gap: 2rem; }

@media (min-width: 48rem) {
  .leaflet :global(dl.shortcuts) { display: block; }
}
