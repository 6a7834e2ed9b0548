.flow-headings, .flows { display: grid; grid-template-columns: var(--side) minmax(0, 1fr) var(--side); --side: clamp(7.5rem, 22vw, 14rem) }
.flow-headings { margin-bottom: -0.5rem; color: var(--muted-foreground); font-size: 0.75rem; font-weight: 600; letter-spacing: 0.05em; text-transform: uppercase }
.flow-headings > :first-child { padding-right: 1.25rem; text-align: right }
.flow-headings > :last-child { grid-column: 3; padding-left: 1.25rem }

.strand-mixed { --strand: var(--input) }

ol { position: relative; margin: 0; padding: 0; list-style: none }

/* An item is as tall as its bar, which is its border. Its label is centered on that, and may be taller. */
li { position: absolute; inset-inline: 0; display: flex; align-items: center; min-height: 2px; margin: 0; border: 0 solid var(--strand); transition: opacity 0.15s }
li > div { display: grid; flex: 1; min-width: 0; line-height: 1.2 }
.topics li { margin-right: 2px; padding-right: 0.6rem; border-right-width: 0.6rem; text-align: right }
.roots li { margin-left: 2px; padding-left: 0.6rem; border-left-width: 0.6rem }
li a { overflow: hidden; color: inherit; font-weight: 550; text-decoration: none; text-overflow: ellipsis; white-space: nowrap }
li a:hover { text-decoration: underline }
li small, li span { color: var(--muted-foreground) }

svg { width: 100%; height: 100% }
path { fill: var(--strand); opacity: 0.36; transition: opacity 0.15s }
path:hover, path.lit { opacity: 0.8 }
.has-focus path:not(.lit) { opacity: 0.07 }
.has-focus li:not(.lit) { opacity: 0.35 }

@media (width < 40rem) {
  .flows { font-size: 0.75rem }
  .topics li { padding-right: 0.3rem; border-right-width: 0.35rem }
  .roots li { padding-left: 0.3rem; border-left-width: 0.35rem }
  li a { display: -webkit-box; white-space: normal; line-height: 1.05; -webkit-box-orient: vertical; -webkit-line-clamp: 2 }
  li small { font-size: 0.7rem }
}
