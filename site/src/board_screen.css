.board { gap: 2rem }
.board section { gap: 0.75rem }
h2 .badge { font-family: var(--font-sans); vertical-align: middle }
