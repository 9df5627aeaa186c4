.guide { --gap: 3rem; align-items: start }
.steps { display: grid; gap: 1.5rem; margin: 0; padding: 0; list-style: none; counter-reset: step }
.steps li { position: relative; margin: 0; padding-inline-start: 3rem }
.steps h2, .steps p { margin: .25rem 0 0 }

.steps li::before {
  counter-increment: step;
  content: counter(step);
  position: absolute;
  inset-inline-start: 0;
  width: 2rem;
  border-radius: 50%;
  background: var(--primary);
  color: var(--primary-foreground);
  font-weight: 650;
  line-height: 2rem;
  text-align: center;
}

.trial { --gap: 1.25rem }
.pile { display: flex; overflow: hidden; border: 1px dashed var(--muted-foreground); border-radius: var(--radius) }
.pile div { overflow: hidden; line-height: 3.5rem; font-weight: 650; text-align: center; transition: width .15s }
.rivals { background: var(--asked) }
.yours { background: var(--secured); color: #1c1917 }

:is(.remainder, .schedules) :is(p, ul) { max-width: 44rem }
