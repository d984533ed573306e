.words { display: grid; flex: 1 1 22rem; gap: 0.3rem; overflow-wrap: anywhere }
.words > * { margin-block: 0 }
