section {
  display: grid;
  align-content: start;
  gap: 0.2rem;
  padding: 1.25rem 1.5rem;
  border: 1px solid var(--border);
  border-radius: 1rem;
  background: var(--card);
}

h2 { color: var(--muted-foreground); font-size: 0.8rem; letter-spacing: 0.06em; text-transform: uppercase }
section :global(strong) { font-size: 1.7rem; line-height: 1.25; letter-spacing: -0.02em }
.included { border-color: var(--success); background: color-mix(in oklab, var(--success) 9%, var(--card)) }
.included :global(strong) { color: var(--success) }
.included :global(button) { box-shadow: 0 0 0 1px var(--border); background: var(--card) }
section > :global(*) { margin: 0 }
section > :global(.alert) { margin-top: 0.5rem }
