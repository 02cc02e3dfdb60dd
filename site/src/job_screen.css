blockquote { border-inline-start: 3px solid var(--primary); color: var(--foreground); white-space: pre-line }
.columns { align-items: stretch; gap: 1rem }
#later-days small { white-space: normal }
#status h2 { font-size: clamp(1.15rem, 4vw, 1.45rem) }
.row:empty { display: none }
