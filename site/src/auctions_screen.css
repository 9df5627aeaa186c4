.listings {
  display: grid;
  grid-template-columns: repeat(auto-fill, minmax(min(20rem, 100%), 1fr));
  gap: 1rem;
  padding: 0;
  list-style: none;
}

.listing { position: relative; display: flex; flex-direction: column; gap: .5rem; margin: 0 }
.listing > * { margin: 0 }
.listing h3 { font-size: 1rem; overflow-wrap: anywhere }
.listing .badge { align-self: start; margin-block-start: auto }
.under-way { border-inline-start: 4px solid var(--primary) }
.supply { font-size: 1.5rem; font-weight: 650 }
.supply small { font-size: .875rem; font-weight: 400; color: var(--muted-foreground) }

/* The title's link covers its whole card. */
.listing a { color: inherit; text-decoration: none }
.listing a::after { content: ""; position: absolute; inset: 0 }
.listing:hover { border-color: var(--primary) }
