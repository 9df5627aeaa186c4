.welcome { display: grid; grid-template-columns: 6fr 5fr; align-items: center; min-height: 100dvh }

.pitch {
  display: flex;
  flex-direction: column;
  gap: 1.25rem;
  align-self: stretch;
  background: var(--slate);
  color: #f5f1ea;
}

.pitch > :not(svg) { max-width: 40rem; padding-inline: clamp(1.25rem, 5vw, 4rem) }
.name { display: flex; align-items: center; gap: .5rem; margin-block: 2rem auto; font-weight: 650 }
h1 { font-size: clamp(1.75rem, 4vw, 3.25rem); line-height: 1.1; color: inherit }
h1 + p { font-size: 1.125rem; color: #d6d0c6 }
.pitch > svg { width: 100%; height: 30vh; margin-block-start: auto; fill: #e8943a; fill-opacity: .35 }

@media (width < 50rem) {
  .welcome { grid-template-columns: 1fr; align-content: start; gap: 1.5rem }
  .name { margin-block: 1.25rem 0 }
  .pitch > svg { height: 3.5rem }
}
