.batch-title { display: flex; align-items: center; gap: 1rem; flex: 1 1 20rem; min-width: 0; --crop-size: 1.7rem }
.batch-title h1 { overflow-wrap: anywhere }

.gauges { display: grid; gap: 0.8rem 2rem; grid-template-columns: repeat(auto-fit, minmax(min(15rem, 100%), 1fr)) }
.gauge { display: grid; grid-template-columns: 1fr auto; gap: 0.3rem; font-size: 0.875rem }
.track { grid-column: 1 / -1; height: 0.45rem; border-radius: 1rem; background: var(--border); overflow: hidden }
.fill { height: 100%; border-radius: inherit; background: var(--ochre); transition: width 0.4s }
.met .fill { background: var(--leaf) }
