@import "stet/look";

@palette { color: #2b55c7; gray: warm }

:root {
  --background: light-dark(#faf6ec, #171613);
  --blue-wash: light-dark(#e8eeff, #1b2646);
  --bid-wash: light-dark(#fcefc4, #42350f);
  --secret: light-dark(#772d86, #ebb9f5);
  --secret-wash: light-dark(#f7e7fa, #38213e);
  --radius: 12px;
  --font-heading: "Iowan Old Style", "Palatino Linotype", Palatino, Georgia, serif;
}

/* A wide column and a narrow one, which go one above the other on a small screen. */
.with-side { display: grid; gap: 1.5rem; grid-template-columns: minmax(0, 1fr); align-items: start }
@media (min-width: 62rem) { .with-side { grid-template-columns: minmax(0, 1fr) 20rem } }

.centered { width: 100%; max-width: 30rem; margin-inline: auto; text-align: center; overflow-wrap: anywhere }
.centered > * { align-self: center; justify-self: center }
.bunch { display: flex; justify-content: center }
.dialog-title { display: flex; align-items: center; gap: 0.75rem; overflow-wrap: anywhere }
.dialog-title h2 { margin: 0 }
.brand { --mushroom-size: 2rem; font-family: var(--font-heading) }
h2 { font-family: var(--font-heading); font-size: 1.25rem }
h1 { overflow-wrap: anywhere }

/* These can hold long names. A dialog that's drawn in the top bar would inherit its single line. */
dialog, .status { white-space: normal; overflow-wrap: anywhere }

/* On a phone, a toast at the bottom could cover a dialog's buttons. */
@media (max-width: 45rem) { dialog .toasts { --toasts-inset: 0.5rem 0.5rem auto auto } }

.sign-in { width: 100%; max-width: 24rem; margin-inline: auto }
.signed-out { visibility: hidden }
.sign-in-again { width: 26rem; border: 0; background: none; box-shadow: none }
.sign-in-again[open] { display: grid; gap: 1rem }
.sign-in-again > .row { order: -1 }
.sign-in-again::backdrop { background: var(--background) }
fieldset[name=code] { display: contents }
