.survey-cards {
  display: grid;
  grid-template-columns: repeat(auto-fill, minmax(min(19rem, 100%), 1fr));
  gap: 1.25rem;
  padding: 0;
}

.card {
  --mat-radius: 0;
  position: relative;
  display: grid;
  grid-template-rows: auto 1fr auto;
  gap: 0;
  margin: 0;
  padding: 0;
  overflow: hidden;
  transition: border-color 0.15s;
}

.card:hover, .card:focus-within { border-color: var(--primary) }
.summary { padding: 1rem 1rem 0 }
.summary p { margin-top: 0.5rem }
.row { justify-content: space-between; padding: 1rem }
.buy { padding-block: 0.75rem; border-top: 1px solid var(--border) }
h3 { font-size: 1.15rem }
h3 a { color: inherit; text-decoration: none }

/* The whole card is the link. */
h3 a::after { content: ""; position: absolute; inset: 0 }
