.introduction {
  display: grid;
  grid-template-columns: repeat(auto-fit, minmax(min(22rem, 100%), 1fr));
  gap: 1.5rem 4rem;
  align-items: center;
  padding-block: 0.5rem 1rem;
}

.introduction h1 { font-size: clamp(2rem, 5vw, 3.1rem); line-height: 1.05; letter-spacing: -0.03em }
.introduction hgroup p { margin-top: 0.75rem; font-size: 1.1rem }
.introduction ol { display: grid; gap: 1rem; margin: 0; padding: 0 }
.introduction li { display: flex; gap: 0.9rem; align-items: center; margin: 0 }

.toolbar { justify-content: space-between }
.toolbar input { flex: 0 1 20rem }
@media (max-width: 36rem) { .toolbar input { flex-grow: 1 } }
