.group-buy {
  display: grid;
  grid-template-columns: repeat(auto-fit, minmax(min(20rem, 100%), 1fr));
  gap: 1rem;
}

.public { display: grid; grid-template-rows: 1fr; gap: 1rem }
