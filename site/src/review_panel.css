.next-step { display: flex; flex-flow: row wrap; align-items: center; gap: 1rem 2rem; background: color-mix(in srgb, var(--leaf) 7%, var(--card)) }
.next-step.changed { border-color: var(--ochre); background: color-mix(in srgb, var(--ochre) 16%, var(--card)) }
.next-step > * { margin-block: 0 }
.changes { margin: 0; padding-inline-start: 1.2rem; list-style: disc }
