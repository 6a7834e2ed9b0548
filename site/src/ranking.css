.measure { display: inline-flex; align-items: center; gap: 0.6rem }
.helped { min-width: 2rem; text-align: end; font-variant-numeric: tabular-nums }
.track { width: clamp(6rem, 14vw, 12rem) }
.track > span { display: block; min-width: 2px; height: 0.55rem; border-radius: 2px; background: var(--strand) }
