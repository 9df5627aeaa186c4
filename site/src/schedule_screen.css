.schedule-form { max-width: 32rem }
.schedule-form > :is(h2, p) { margin: 0 }
.step-rows { display: grid; gap: .5rem }

/* Each control is big enough for a thumb, and a field's message goes under its whole row. */
.step-row { display: grid; grid-template-columns: 1.1rem 1.15fr 1fr 2.25rem 2.25rem; gap: .25rem; align-items: center }
.step-row input { width: 100%; min-width: 0; height: 2.75rem; padding-inline: .45rem; font-size: 1rem }
.step-row button { width: 2.25rem; height: 2.75rem }
.step-row > span { white-space: nowrap; min-width: 0 }
.step-row :global(.field-error) { order: 1; grid-column: 2 / -1 }

/* A phone's bottom bar would cover it. */
.schedule-form :global(.form-error) { scroll-margin-block-end: 6rem }
