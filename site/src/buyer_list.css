/* On a phone each row is a card, where an address needs the whole width. */
.buyers :global(.email-cell) { flex-basis: 100% }
