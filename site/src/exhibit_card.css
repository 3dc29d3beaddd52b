.exhibit { --mushroom-size: 5rem; position: relative; display: flex; flex-direction: column; gap: 0.5rem; padding: 0.7rem }
.exhibit.blue { border-color: var(--primary); background: var(--blue-wash) }
.spent .portrait { filter: grayscale(0.8); opacity: 0.6 }

.portrait { display: flex; align-items: center; justify-content: space-between }
.odds { display: grid; text-align: end; white-space: nowrap }
.odds b { color: var(--primary-text); font: 700 1.75rem/1.1 var(--font-heading) }
.whole .odds b { color: var(--muted-foreground) }
.odds small, .history { color: var(--muted-foreground); font-size: 0.75rem; overflow-wrap: anywhere }
h3 { font-size: 0.95rem }
.history { margin: 0 }

.price-tag { position: absolute; inset: -0.6rem 0.6rem auto auto; padding: 0.1rem 0.6rem; border-radius: 4px 12px 12px 4px; background: #f3c64f; color: #3d2c00; font-size: 0.8rem; font-weight: 700; rotate: 3deg }

.rounds { display: grid; grid-template-columns: repeat(4, minmax(0, 1fr)); gap: 2px; margin: 0; padding: 0; list-style: none }
.rounds li { position: relative; display: grid; padding-block: 0.2rem; border-radius: 5px; background: var(--muted); color: var(--muted-foreground); text-align: center }
.rounds small { color: inherit; font-size: 0.65rem }
.rounds b { font-size: 0.7rem; font-weight: 500; letter-spacing: -0.03em }
.rounds .open { background: var(--blue-wash); color: var(--primary-text) }
.rounds .turned { background: var(--primary); color: var(--primary-foreground) }
.rounds .current { box-shadow: inset 0 0 0 1.5px currentColor }
.rounds .open.quiet { background: var(--secret-wash); color: var(--secret) }

.moves { display: flex; flex-wrap: wrap; gap: 0.4rem; margin-top: auto }
.moves > :global(button) { flex: 1 }

@media (max-width: 30rem) {
  .exhibit { --mushroom-size: 4rem }
  .odds b { font-size: 1.4rem }
}
