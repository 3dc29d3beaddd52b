.round-bar { display: flex; flex-wrap: wrap; align-items: center; gap: 0.5rem 1.25rem; padding: 0.75rem 1rem }
.to-move { border-color: var(--primary); background: var(--blue-wash) }
.progress { display: grid; gap: 0.35rem; margin-inline-end: auto }
.pips { display: flex; gap: 3px }
.pips span { flex: 1; height: 5px; border-radius: 3px; background: color-mix(in srgb, currentColor 18%, transparent) }
.pips .reached { background: var(--primary) }
.prompt { display: grid; flex: 1; overflow-wrap: anywhere }
.last-round { color: var(--primary) }
.round-bar :global(.countdown) { font-size: 1rem }
.bid-notices { display: contents }
.bid-notices > :global(*) { flex-basis: 100%; order: 2 }
h2 { margin: 0 }

/* On a tall screen, the bar stays in view while the baskets scroll. */
@media (min-height: 40rem) {
  .round-bar { position: sticky; top: 3.5rem; z-index: 2 }
}

@media (max-width: 45rem) {
  .round-bar { gap: 0.35rem 0.75rem; padding: 0.5rem 0.75rem }
  .prompt { flex-basis: 100%; order: 1; font-size: 0.78rem }
  .prompt small { font-size: inherit }
}
