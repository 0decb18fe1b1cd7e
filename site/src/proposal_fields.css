.proposal { display: grid; gap: 2rem 3rem; align-items: start }

@media (min-width: 58rem) {
  .proposal { grid-template-columns: 1fr 1fr }
  .preview { position: sticky; top: 5rem; grid-area: 1 / 2 / span 2 }
}

.side-by-side { display: grid; grid-template-columns: repeat(auto-fit, minmax(9.5rem, 1fr)); gap: 0.75rem; align-items: start }
.swatches { display: grid; grid-template-columns: repeat(4, 1fr); gap: 0.75rem }
.swatches input { width: 100% }

fieldset { display: grid; gap: 0.5rem; margin: 0; padding: 0; border: 0 }
.break-row { display: grid; grid-template-columns: 1fr 1fr 2.5rem; gap: 0.75rem; align-items: start }
.break-row input { width: 100% }
.headings { font-weight: 500 }
