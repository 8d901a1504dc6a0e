/* The boxes are drawn as the stops on a route map. */
.shelf {
  display: flex;
  justify-content: space-between;
  gap: 0.7rem;
  background: linear-gradient(#cdbb93, #cdbb93) center / 100% 4px no-repeat;
}

button {
  position: relative;
  display: grid;
  place-content: center;
  width: 2.1rem;
  height: 2.1rem;
  border: 2px solid #cdbb93;
  border-radius: 50%;
  background: #fffdf8;
  font-weight: 700;
}

button:hover { border-color: var(--red); }
button[aria-pressed="true"] { border-color: var(--red); background: var(--red); color: white; }

.done::after {
  content: "✓";
  position: absolute;
  inset: -0.4rem -0.4rem auto auto;
  width: 1rem;
  border-radius: 50%;
  background: var(--green);
  color: white;
  font-size: 0.65rem;
  line-height: 1rem;
  text-align: center;
}

.star { position: absolute; inset: auto -0.5rem -0.45rem auto; display: grid; color: #8a5a00; }
.star :global(svg) { width: 1.15rem; height: 1.15rem; fill: #ffcf5c; }

@media (max-width: 64rem) {
  .shelf { order: 1; width: 100%; gap: 0; }
}
