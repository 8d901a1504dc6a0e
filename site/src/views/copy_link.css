textarea { width: 100%; margin-top: 0.6rem; word-break: break-all; resize: none; }
