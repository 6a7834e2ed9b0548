.agenda > li { align-items: baseline }
.agenda time { flex: none; width: 6.5rem; font-weight: 600; font-variant-numeric: tabular-nums }
.agenda .controls { justify-content: end; min-width: 8.5rem; --gap: 0 }
details { border: 0 }

/* A day's date is shown once, and a screen reader still hears it in each row. */
.same-day time { opacity: 0 }

@media screen and (width < 40rem) {
  .agenda > li { display: grid; grid-template-columns: minmax(0, 1fr) auto; gap: 0.15rem 0.5rem }
  .agenda time, .entry, .reach { grid-column: 1 }
  .agenda .controls { grid-area: 2 / 2 / span 2; min-width: 0 }
  .agenda time { grid-row: 1 }
  .agenda .entry { grid-row: 2 }
  .same-day time { height: 0 }
}

@media print {
  details:not([open]) { display: none }
}
