.report { margin-block: 2rem 2.5rem }
.progress { display: grid; grid-template-columns: minmax(8rem, 1fr) 3rem; gap: 0.75rem; align-items: center }
.track { height: 0.8rem; overflow: hidden; border-radius: 0.25rem; background: var(--border) }
.bar { height: 100%; background: var(--primary) }
.bar.reached { background: var(--success) }

@media (min-width: 48rem) {
  .report :global(.progress-cell), .shortfalls :global(.progress-cell) { width: 50% }
}
