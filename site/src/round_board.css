.board { padding: 0; overflow: hidden }

.face {
  display: grid;
  grid-template-columns: 1fr auto;
  align-items: center;
  gap: .5rem;
  padding: 1.25rem;
  background: var(--slate);
  color: #f5f1ea;
}

h2 { font-size: 1rem; color: inherit }
.price { grid-column: 1 / -1; font-size: 3rem; font-weight: 700; line-height: 1.1; color: #ffb35c }
.price small { font-size: 1rem; font-weight: 400; color: #d6d0c6 }
[role=timer] { padding: .15rem .65rem; border-radius: 1rem; background: #fff2; font-variant-numeric: tabular-nums }
[role=timer].urgent { background: #b42318; color: #fff }
.controls { padding: 1.25rem }
.face > * { margin: 0 }

/* The board stays in view beside long tables, if there's room for all of it. */
@media (width >= 60rem) and (height >= 50rem) { .board { position: sticky; top: 4.5rem } }
