.games { display: grid; gap: 0.75rem; padding: 0; list-style: none }
.games a { display: flex; align-items: center; gap: 1rem; color: inherit; text-decoration: none }
.games a:hover { border-color: var(--primary) }
.games a > div { display: grid; flex: 1; overflow-wrap: anywhere }
.games strong { font: 600 1.15rem var(--font-heading) }
