.discussion { padding-top: 1.5rem; border-top: 1px solid var(--border) }
form { max-width: none; gap: 0.5rem }
textarea { width: 100% }
.post { display: grid; grid-template-columns: auto minmax(0, 1fr); gap: 0.75rem }
.post > * { margin: 0 }
.post p { margin: 0.1rem 0 0; white-space: pre-wrap }
