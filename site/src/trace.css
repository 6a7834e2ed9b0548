.trace { display: grid; gap: 0.15rem; padding-inline-start: 0.75rem; border-inline-start: 3px solid var(--strand) }
