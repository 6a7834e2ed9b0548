.day-form { max-width: 20rem }
.day-form > button { align-self: end }
.effect { --gap: 1rem 3rem }
.effect > div { display: grid; gap: 0.15rem }
.effect :is(dt, dd) { margin: 0 }
.figure { font: 600 1.9rem var(--font-heading) }
.verdict { display: grid; gap: 0.5rem }
