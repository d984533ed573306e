/* The figures stay on one line. Where there's too little room, they shrink and their labels wrap. */
.division { container-type: inline-size; display: flex; align-items: end; gap: 1rem; margin: 0 }
.division dt { color: var(--muted-foreground) }
.division dd { margin: 0; font: 600 min(2.75rem, 160cqi / var(--characters))/1.15 var(--font-heading) }
.given { flex-grow: 1 }
.given dd { color: var(--leaf) }
.kept { text-align: end }
.kept dd { color: var(--ochre-text) }
.held-back { margin-top: -0.75rem; color: var(--ochre-text); text-align: end }

.seeds { display: grid; grid: auto auto / auto-flow 1fr; gap: 0.4rem 1.3% }
.seed { aspect-ratio: 3 / 4; border-radius: 75% 15%; background: var(--ochre); transition: background 0.4s }
.seed.given { background: var(--leaf) }
