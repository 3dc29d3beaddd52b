.winners { --mushroom-size: 4.5rem; display: grid; gap: 0.5rem; justify-items: center; border-color: var(--primary); background: var(--blue-wash); text-align: center; overflow-wrap: anywhere }
.winners .bunch { flex-wrap: wrap }
.winners h2 { margin: 0; font-size: 1.6rem; outline: none }

.fates { display: grid; gap: 0.5rem; grid-template-columns: repeat(2, minmax(0, 1fr)); padding: 0; list-style: none }
@media (min-width: 48rem) { .fates { grid-template-columns: repeat(4, minmax(0, 1fr)) } }
.fates li { --mushroom-size: 2.5rem; display: flex; align-items: center; gap: 0.4rem; padding: 0.5rem; border: 1px solid var(--border); border-radius: var(--radius); background: var(--card) }
.fates .paid { border-color: var(--primary); background: var(--blue-wash) }
.fates div { display: grid; font-size: 0.8rem; overflow-wrap: anywhere }
.fates small { font-size: 0.72rem }
