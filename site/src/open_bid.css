.open-bid { display: flex; flex-wrap: wrap; align-items: center; gap: 0.25rem 0.5rem; padding: 0.3rem 0.4rem; border-radius: 8px; background: var(--bid-wash); font-size: 0.8rem; font-weight: 600; overflow-wrap: anywhere }
.open-bid span { flex: 1 1 4rem }
