.fields { display: grid; grid-template-columns: 6rem 1fr; gap: 0.75rem }
.given { font-size: 1.2rem; font-weight: 650 }
.privacy { display: grid; grid-template-columns: auto 1fr; gap: 0.5rem; padding-top: 0.9rem; border-top: 1px solid var(--border) }
