.seats { display: grid; gap: 1rem; grid-template-columns: repeat(auto-fill, minmax(14rem, 1fr)); padding: 0; list-style: none }
.seats > li { display: grid; gap: 0.25rem; justify-items: center; align-content: start; text-align: center; overflow-wrap: anywhere }
.seats > .empty { align-content: center; gap: 0.75rem; border: 2px dashed var(--border); border-radius: var(--radius) }
.seats strong { font: 600 1.25rem var(--font-heading) }
.game-code { padding: 0.75rem; border-radius: var(--radius); background: var(--muted); font: 700 1.75rem ui-monospace, monospace; letter-spacing: 0.2em; text-align: center; user-select: all }

/* The names grow downward, so that an arrival doesn't move the buttons. */
.dealing { display: grid; gap: 0.5rem; width: 100%; overflow-wrap: anywhere }
.dealing p { margin: 0 }
@media (min-width: 62rem) { .dealing { align-self: start; justify-items: end; width: 24rem; margin-inline-start: auto; text-align: end } }
