.skill-index { display: grid; grid-template-columns: repeat(auto-fill, minmax(10rem, 1fr)); gap: 1.5rem }
.skill-index > div { display: grid; gap: 0.5rem; align-content: start }
.skill-index :is(h3, p) { margin: 0 }
.skill-index h3 { color: var(--muted-foreground); font: 600 0.8rem var(--font-sans) }
