.report { display: grid; grid-template-columns: minmax(0, 1fr) 20rem; gap: 2.5rem; align-items: start }
.report > aside { position: sticky; top: 5rem }
.report-steps { display: grid; gap: 2rem }

fieldset { margin: 0; padding: 0; border: 0 }
legend { margin-bottom: 0.75rem; padding: 0 }

/* The radio button covers its chip unseen, so it still takes the clicks, the keys and the focus. */
.topics { display: flex; flex-wrap: wrap; gap: 0.5rem }
.topics label {
  position: relative;
  display: block;
  padding: 0.45rem 0.9rem;
  border: 1px solid var(--border);
  border-radius: 2rem;
  background: var(--card);
}
.topics input { position: absolute; inset: 0; width: 100%; height: 100%; margin: 0; opacity: 0; cursor: pointer }
.topics label:hover { background: var(--secondary) }
.topics label:has(:checked) { border-color: var(--primary); background: var(--primary); color: var(--primary-foreground) }
.topics label:has(:focus-visible) { outline: 2px solid var(--ring); outline-offset: 2px }

.strand-group h3 { color: var(--muted-foreground); font: 600 0.8rem var(--font-sans) }
.skill-row { flex-wrap: nowrap; align-items: center }
.skill-row small { white-space: normal }
.skill-name { font-weight: 500 }
.marks { display: flex; flex: none; gap: 0.35rem }
.mark-shaky[aria-pressed=true] { border-color: var(--destructive); background: var(--destructive); color: var(--background) }
.mark-solid[aria-pressed=true] { border-color: var(--success); background: var(--success); color: var(--background) }

@media (width < 52rem) {
  .report { grid-template-columns: minmax(0, 1fr) }
  .report > aside { position: static }
}
