.steps { --mushroom-size: 4.5rem; display: grid; gap: 1rem; margin: 0; padding: 0; list-style: none }
.steps li { display: flex; align-items: center; gap: 1rem }
.steps div { display: grid }
.steps strong { font: 700 1.15rem var(--font-heading) }

.fading { display: flex; align-items: end; gap: 0.5rem; margin: 0; padding: 0; list-style: none }
.fading li { display: grid; flex: 1; text-align: center }
.fading span { min-height: 2px; border-radius: 6px 6px 0 0; background: var(--primary) }

.key { display: grid; grid-template-columns: auto 1fr; gap: 0.25rem 1rem; align-items: baseline; margin: 0 }
.key dt { font-weight: 700; text-align: center }
.key dd { margin: 0 }
