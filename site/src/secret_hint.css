.hint { display: flex; align-items: center; gap: 0.35rem; padding: 0.25rem 0.4rem; border-radius: 5px; background: var(--secret-wash); color: var(--secret); font-size: 0.72rem }
