/* The padding keeps the zoom buttons off the bottom row. */
svg { display: block; width: 100%; height: auto; padding-bottom: 2.25rem }
path { fill: none; stroke: var(--input); stroke-width: 1.25; opacity: 0.55; transition: opacity 0.15s }

.box { transition: opacity 0.15s }
.box a { text-decoration: none }
.box rect { fill: color-mix(in oklab, var(--strand) 13%, var(--card)); stroke: var(--strand); stroke-width: 1.25 }
.box text { fill: var(--foreground); font-size: 13px; font-weight: 500; text-anchor: middle; dominant-baseline: central }
.box.retired rect { fill: var(--background); stroke-dasharray: 4 3 }
.box.retired text { fill: var(--muted-foreground) }
.box .count rect { fill: var(--foreground); stroke: var(--background); stroke-dasharray: none }
.box .count text { fill: var(--background); font-size: 11px; font-weight: 700 }

path.lit { stroke: var(--primary-text); stroke-width: 2; opacity: 1 }
.has-focus path:not(.lit) { opacity: 0.1 }
.has-focus .box:not(.lit) { opacity: 0.25 }
