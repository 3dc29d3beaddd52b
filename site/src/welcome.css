.welcome { display: grid; gap: 2rem 4rem; align-content: center; max-width: 62rem; min-height: 100dvh; margin-inline: auto; padding: 1.5rem }
h1 { font-size: clamp(2.4rem, 6vw, 3.75rem); line-height: 1.1 }
em { color: var(--primary-text) }
hgroup p { font-size: 1.1rem }

@media (min-width: 52rem) {
  .welcome { grid-template-columns: 1fr 22rem }
  .entrance { grid-row: span 2; align-self: center }
}
