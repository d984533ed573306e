# Seed Pool

A web app for a seed library. Growers report how many seeds of a variety they saved, and from how many plants. The app draws the library's next batch from those returns so that every plant counts about equally, and others make up any shortage. A librarian reviews the blend and confirms it. Each grower is then mailed how much to hand over and how much to keep, and the librarian ticks the seed off as it comes in.

    ADMIN_EMAIL=you@example.com ADMIN_PASSWORD=a-long-password stet run --watch

Open http://127.0.0.1:8081, sign in with those, and open a batch at the Blending desk. Growers join with a mailed code, which `stet run` prints. The admin makes librarians on the People screen, and any admin can demote or disable another. This and `stet test` need Node 22.15 or later.

## What's proved and what's tested
`stet prove` shows that no call to the server can break these, and they're also checked at every save:
- A confirmed blend never takes more than a grower saved, and takes nothing that's set aside.
- It draws only on the returns for its own batch, and a batch never changes its variety.
- It has exactly the batch's size in seeds, and at least its fewest parent plants.
- A librarian confirms only the blend that they reviewed, and only if no return or target has changed since.
- A closed batch and its returns never change.
- Only its grower changes a return. Only a librarian runs a batch, sets a return aside or ticks seed off.

It's also proved that Confirm saves a fair blend: nobody in it gives more per plant than a grower who has seed left, give or take one seed each.

The rest is only tested:
- That a blend includes every return that isn't set aside, that working it out always finishes, and that a good one can be confirmed. Its shares are compared with a plain version's, on generated returns.
- That a grower can't see another's name or note. The one function that opens a note is proved to refuse all but its grower and librarians, but that it's told the real caller is tested.
- Every screen, the mail and the warning about lopsided blends, and what happens with stale pages, races, lost replies and crashes.

## Finding your way
- NOTES.md has the rules, and the questions that the brief leaves open.
- share/apportion.stet is the arithmetic, and share/blend.stet measures a blend.
- src/ is the server. state.stet is what's saved, rules.stet how it may change, and access.stet who may see it. Run `stet accept` after changing a saved type.
- site/ is the page, which starts in site/src/app.stet.

The page uses Stet's look, data tables, dialogs, menus, combobox, tooltips, toasts, avatars and icons. Tabs were left out, since a librarian should see a blend's figures, chart and returns together while reviewing it. The chart is drawn by hand, as Stet has no part for one.

## Putting it online
Stet's pages are experimental.

For a hosting service, run `stet release --verify --target x86_64-linux-gnu` and then `stet deploy docker`, which adds a Dockerfile and out/backup. Ship everything in out/, and give it these settings. `stet doc DEPLOY BACKUPS` has the rest.
- HOST=0.0.0.0 serves other machines, and PORT is 8080 by default. HOSTS lists the names that people call it by, separated by commas, such as notes.example.com or a router's nas.lan or nas.fritz.box. The server refuses any other, apart from an address or a local name such as localhost.
- STET_BEHIND_PROXY=https says that a proxy in front of it handles TLS. With no proxy, as on a local network, set it to `none`. Passwords and cookies then travel unencrypted.
- DATA is the folder that it saves in, which has to be on a disk that lasts. After the first start, set DATA_THERE=1, so that it won't start empty if that disk is missing. Back it up with `out/backup --from FOLDER --to NEW_FOLDER`, and never with cp.
- ADMIN_EMAIL and ADMIN_PASSWORD add an admin. Use an address that's yours, since its mail can reset the password. If no admin can sign in, a new address adds another.
- SMTP is the mail relay's HOST:PORT, and SMTP_LOGIN is user:password@HOST if it needs a login. MAIL_FROM is the sender's address, and SITE_URL is where a mail's links lead.
