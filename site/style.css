@import "stet/look";

/* The build works out the page's colors from this one. `stet doc PAGE-PARTS.look` has the other settings, and the classes. */
@palette { color: #4d6b2f; gray: warm }

:root {
  --font-heading: "Iowan Old Style", "Palatino Linotype", Palatino, Georgia, serif;
  --font-size: 15px;

  /* Seed that goes to the library is always leaf green, and seed that stays at home is ochre. */
  --leaf: light-dark(#527a2e, #93bd66);
  --ochre: light-dark(#dfb35c, #b98f3e);
  --ochre-text: light-dark(#96690f, #e0b862);
}

h1 { font-size: 1.9rem }
h2 { font: 600 1.4rem/1.25 var(--font-heading) }
.alert { max-width: none }

.brand { font-family: var(--font-heading); font-size: 1.2rem }
.account { color: inherit; text-decoration: none }
.columns.top { align-items: start }
.pair { display: grid; gap: 1rem; grid-template-columns: repeat(auto-fit, minmax(10rem, 1fr)); align-items: start }
.written { white-space: pre-line; overflow-wrap: anywhere }
dialog.confirm { overflow-wrap: anywhere }
.notices { max-height: 70dvh; overflow: auto; overflow-wrap: anywhere }

/* This keeps the buttons out of a line that quotes someone's edit. catalogs/en.json has its words. */
.field-error:has(button) { display: flex; flex-wrap: wrap; align-items: center; gap: 0.3rem }

.short-form { max-width: 28rem }

.sign-in { width: 100%; max-width: 24rem; margin-inline: auto }
.signed-out { visibility: hidden }
.sign-in-again { width: 26rem; border: 0; background: none; box-shadow: none }
.sign-in-again[open] { display: grid; gap: 1rem }
.sign-in-again > .row { order: -1 }
.sign-in-again::backdrop { background: var(--background) }
fieldset[name=code] { display: contents }
