.copy-link { grid-column: 1 / -1; }
textarea { width: 100%; margin-top: 0.6rem; word-break: break-all; resize: none; }

@media (max-width: 64rem) {
  .copy-link { font-size: 0.8rem; }
}
