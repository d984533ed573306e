.welcome { display: grid; grid-template-columns: repeat(auto-fit, minmax(min(17rem, 100%), 1fr)); gap: 2.5rem; place-content: center; align-items: center; width: 100%; max-width: 54rem; min-height: 85dvh; margin-inline: auto }
h1 { font-size: 3.25rem; line-height: 1 }
.lead { font: 1.3rem/1.35 var(--font-heading) }
ol { display: grid; gap: 0.4rem; padding-inline-start: 1.2rem; color: var(--muted-foreground) }
