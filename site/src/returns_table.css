.grower { display: flex; align-items: center; gap: 0.7rem; max-width: 26rem; padding-block: 0.25rem }
.grower small { display: block; font-weight: 400 }
.hand-over { color: var(--leaf) }
