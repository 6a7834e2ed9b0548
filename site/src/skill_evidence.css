.weeks { display: grid; grid-auto-columns: minmax(0, 1fr); grid-auto-flow: column; margin: 0; padding: 0; list-style: none }
.weeks li { display: grid; gap: 0.35rem; margin: 0; text-align: center }
.weeks small { display: flex; justify-content: center; min-width: 0; font-size: 0.75rem; white-space: nowrap }
.column { display: flex; flex-direction: column; justify-content: end; height: 13rem; border-bottom: 1px solid var(--border) }
.share { font-size: 0.75rem; font-variant-numeric: tabular-nums; white-space: nowrap }
.bar { flex: none; margin-inline: 14%; border-radius: 3px 3px 0 0; background: var(--strand) }

@media (width < 52rem) {
  .share { font-size: 0.65rem }
  .weeks li:not(:nth-child(3n + 2)) small { visibility: hidden }
}
