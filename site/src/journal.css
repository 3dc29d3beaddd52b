.journal { grid-area: journal; padding: 1rem }
.pages { max-height: 32rem; overflow-y: auto }
h2 { margin: 0 }
h3 { margin-block: 0.9rem 0.2rem; color: var(--muted-foreground); font-size: 0.7rem; letter-spacing: 0.08em; text-transform: uppercase }
p { margin-block: 0.2rem; font-size: 0.85rem; overflow-wrap: anywhere }
.outcome { font-style: italic }
.eventful { color: var(--primary-text); font-style: normal; font-weight: 600 }
