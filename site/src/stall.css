.stall { --gap: 0.6rem; --mushroom-size: 2.5rem; grid-area: stall; padding: 1rem }
.offer { display: flex; align-items: center; gap: 0.5rem }
.offer > div { display: grid; flex: 1; overflow-wrap: anywhere }
