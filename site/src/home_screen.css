.packets { display: grid; gap: 1.25rem; grid-template-columns: repeat(auto-fill, minmax(min(19rem, 100%), 1fr)) }
.packet { position: relative; display: grid; gap: 1.1rem; grid-template-rows: 1fr auto auto; border-top-width: 0.4rem }
.packet :global(*) { margin-block: 0 }
.packet:hover { box-shadow: 0 0.3rem 1rem #0002 }
.label { display: flex; align-items: center; gap: 0.85rem; overflow-wrap: anywhere }
.label h3 { font: 600 1.3rem/1.25 var(--font-heading) }
.label a { color: inherit; text-decoration: none }

/* The link covers its whole packet. */
.label a::after { content: ""; position: absolute; inset: 0 }

.part { padding-top: 0.9rem; border-top: 1px dashed var(--border); font-size: 0.875rem }
.invitation { color: var(--primary-text); font-weight: 500 }
.due .part { font-size: 1.1rem }
.past { --crop-size: 1rem }
.past small { white-space: normal }
.outcome { max-width: 40%; text-align: end }
