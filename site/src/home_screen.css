.home { display: grid; gap: 1.5rem; grid-template-columns: minmax(0, 1fr); align-items: start }
@media (min-width: 62rem) {
  .home { grid-template: auto 1fr / minmax(0, 1fr) 20rem }
  aside { grid-row: span 2 }
}

.empty { --mushroom-size: 5rem }
.games { display: grid; gap: 0.75rem; padding: 0; list-style: none }
.games a { display: flex; align-items: center; gap: 0.75rem; padding: 0.75rem 1rem; color: inherit; text-decoration: none }
.games a:hover { border-color: var(--primary) }
.games a > div { display: grid; flex: 1; overflow-wrap: anywhere }
.games strong { font: 600 1.15rem var(--font-heading) }

/* On one line, this would leave a phone no room for the game's title. */
@media (max-width: 45rem) { .shared-win { max-width: 8rem; height: auto; white-space: normal } }
