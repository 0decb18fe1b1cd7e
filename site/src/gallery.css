.stage { position: relative; aspect-ratio: 16 / 9; overflow: hidden; border-radius: 1rem; background: var(--muted) }

.thumbnail { width: 5.5rem; height: 3.4rem; padding: 0; overflow: hidden; border-radius: var(--radius) }
.thumbnail[aria-pressed=true] { box-shadow: 0 0 0 2px var(--primary) }
.thumbnail img { width: 100%; height: 100%; object-fit: cover }

.uploader { padding: 1.25rem }
