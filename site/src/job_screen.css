blockquote { white-space: pre-line; overflow-wrap: anywhere }
.columns { align-items: stretch; --gap: 1.5rem }
#status h2 { font-size: 1.45rem }
.row:empty { display: none }
