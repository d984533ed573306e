figure { display: grid; gap: 0.75rem; margin: 1.5rem 0 0; print-color-adjust: exact }
figcaption { display: flex; flex-wrap: wrap; gap: 0.25rem 1.25rem; font-size: 0.85rem }
.key { display: inline-flex; align-items: center; gap: 0.4rem }
.key i { flex: none; width: 0.85rem; height: 0.85rem; border-radius: 0.2rem }

.chart { display: flex; min-width: 0 }
.column { flex-basis: 0; min-width: 0; overflow: hidden; text-align: center }
.bars { position: relative; height: 12rem; margin-bottom: 0.4rem }
.bars > div { position: absolute; inset: auto min(2px, 10%) 0; border-radius: 0.25rem 0.25rem 0 0; transition: height 0.4s }

/* A slot is one line high. A label that's too wide wraps past the empty item, and so out of sight. */
.slot { display: flex; flex-wrap: wrap; justify-content: center; height: 1.5em; margin-inline: 0.15rem; overflow: hidden; font-size: 0.8rem; line-height: 1.5; white-space: nowrap }
.slot::before { content: ""; height: 100% }
.rate { flex: none }

/* A name may be cut short, but needs room for all of it, or for about three letters and an ellipsis. */
.name { flex: 1 0 4em; max-width: max-content; overflow: hidden; text-overflow: ellipsis }

.drawn { background: var(--leaf) }
.kept { background: var(--ochre) }
.kept.cut-off { background: linear-gradient(transparent, var(--ochre) 20%) }
.shortage { background: repeating-linear-gradient(135deg, var(--border) 0 3px, transparent 3px 7px) }
