@import "stet/look";

/* The build works out the page's colors from this one. */
@palette { color: #27497c; gray: warm }

:root { --font-heading: "Iowan Old Style", Charter, "Bitstream Charter", Georgia, serif }

/* A name or a lesson may be one long word. A few scripts have runs that can't be broken even so,
   and those are cut off. */
body { overflow-wrap: anywhere }
main { overflow-x: clip }

/* Nor does such text push a notice's button, or a list of matches, out of sight. */
[role=alert] :not(button) { min-width: 0 }
[role=listbox] { max-width: 100% }
[role=option] .dotted { white-space: normal }

/* A number isn't broken. */
.place, .helped, .number { white-space: nowrap }

.brand { font-family: var(--font-heading) }
.short-form { max-width: 28rem }
section.stack { --gap: 0.75rem }

/* Signing in */
.welcome {
  display: grid;
  grid-template-columns: repeat(auto-fit, minmax(min(20rem, 100%), 1fr));
  place-content: center;
  align-items: center;
  gap: 2rem 4rem;
  max-width: 60rem;
  min-height: 100dvh;
  margin-inline: auto;
  padding: 1.5rem;
}
.welcome hgroup { display: grid; gap: 1rem }
.welcome hgroup svg { width: 3rem; height: 3rem; color: var(--primary-text) }
.welcome h1 { font-size: 2.75rem; line-height: 1.1 }
.welcome hgroup p { font-size: 1.1rem }
.sign-in { width: 100%; max-width: 24rem; margin-inline: auto }
.signed-out { visibility: hidden }
.sign-in-again { width: 26rem; border: 0; background: none; box-shadow: none }
.sign-in-again[open] { display: grid; gap: 1rem }
.sign-in-again > .row { order: -1 }
.sign-in-again::backdrop { background: var(--background) }

/* A strand has the same color wherever it's drawn. */
.strand-calculus { --strand: light-dark(#3d63a0, #86a9e0) }
.strand-trigonometry { --strand: light-dark(#8a5cb8, #b999dd) }
.strand-functions { --strand: light-dark(#17897f, #55c2b6) }
.strand-geometry { --strand: light-dark(#6f8f2a, #a8c466) }
.strand-algebra { --strand: light-dark(#c98a12, #e6b450) }
.strand-arithmetic { --strand: light-dark(#c4502f, #ec8a6c) }

.dot { display: inline-block; flex: none; width: 0.6em; height: 0.6em; border-radius: 50%; background: var(--strand) }
.dotted { display: inline-flex; align-items: baseline; gap: 0.5em }
.place { display: inline-block; width: 1.75rem; color: var(--muted-foreground); font-variant-numeric: tabular-nums }
.filters :is(select, input) { width: auto }
.filters select { max-width: min(24em, 90vw) }
.legend { max-width: none; justify-content: center; font-size: 0.8rem; --gap: 0.25rem 1.25rem }
form:has(.report) { width: 100%; max-width: none }
.list:empty { display: none }
.stats .badge { font-family: var(--font-sans); letter-spacing: normal }

/* A word such as "Pythagorean" has to fit half of a phone. */
@media (width < 28rem) { .stats .root-name { font-size: 7vw } }

/* Who filed a report. When the history's rows are cards, an address needs a card's whole width. */
.filed-by small { display: block }
td:has(.filed-by) { flex-basis: 100%; order: 1 }

/* A person's name in the subtitle doesn't move the choices that are beside it. */
.gaps-heading { flex: 1 1 22rem }

/* The link to the calendar stops clear of the bar at the top. */
#calendar { scroll-margin-top: 4rem }

/* These are left off a printout. */
@media print { .controls { display: none } }
