figure { margin: 0 }
figcaption { display: flex; flex-wrap: wrap; align-items: center; gap: .25rem 1rem; color: inherit }
figcaption h2 { margin-inline-end: auto }

.key { display: flex; align-items: center; gap: .4rem; font-size: .8125rem; color: var(--muted-foreground) }
.key::before { content: ""; width: .75rem; height: .75rem; border-radius: 2px }
.key.asked::before, .bar.asked { background: var(--asked) }
.key.secured::before, .bar.secured { background: var(--secured) }
.key.supply::before { width: 1rem; height: 0; border-top: 2px dashed var(--foreground) }

/* A reversed row starts out scrolled to its end. */
.scroller { display: flex; flex-direction: row-reverse; overflow-x: auto }
ol { display: flex; flex: 1 0 auto; margin: 0; padding: 0; list-style: none }
li { display: grid; flex: 1 0 4.25rem; margin: 0; text-align: center; font-size: .875rem }
li small { color: var(--muted-foreground) }

.plot { position: relative; height: 10rem; margin-block: 2.25rem .4rem; border-bottom: 1px solid var(--border) }
.bar, .line { position: absolute; inset: auto 0 0 }
.bar { width: min(70%, 4.5rem); margin-inline: auto; border-radius: 3px 3px 0 0 }
.line { border-top: 2px dashed var(--foreground); opacity: .6 }

.amount {
  position: absolute;
  z-index: 1;
  bottom: calc(100% + 2px);
  left: 50%;
  translate: -50%;
  padding-inline: .2rem;
  background: var(--card);
  font-size: .8125rem;
  white-space: nowrap;
}
