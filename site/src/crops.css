.crop-mark {
  display: inline-grid;
  place-items: center;
  flex: none;
  width: 2em;
  height: 2em;
  border-radius: 50% 50% 50% 12%;
  color: white;
  font-size: var(--crop-size, 1.35rem);
}
.crop-mark :global(svg) { width: 1.1em; height: 1.1em }
