.ladder { display: grid; gap: 0.4rem; margin: 0; padding: 0 }

li {
  display: flex;
  justify-content: space-between;
  align-items: center;
  gap: 0.5rem;
  margin: 0;
  padding: 0.45rem 0.8rem;
  border-radius: var(--radius);
  background: var(--muted);
}

li.winner { outline: 2px solid var(--success) }
strong { display: block; font-size: 1.2rem; line-height: 1.2 }
.marks { display: grid; justify-items: end; gap: 0.15rem; white-space: nowrap }
