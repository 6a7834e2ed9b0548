.agenda time { flex: none; width: 6.5rem; font-weight: 600; font-variant-numeric: tabular-nums }

/* A day's date is shown once, and a screen reader still hears it in each row. */
.same-day time { opacity: 0 }

@media print {
  details:not([open]) { display: none }
}
