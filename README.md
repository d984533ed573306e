# Seed Pool

A web app for a seed library. Growers report how many seeds of a variety they saved, and from how many plants. The app draws the library's next batch from those returns so that every plant counts about equally, and others make up any shortage. A librarian reviews the blend and confirms it. Each grower is then mailed how much to hand over and how much to keep, and the librarian ticks the seed off as it comes in.

    ADMIN_EMAIL=you@example.com ADMIN_PASSWORD=a-long-password stet run --watch

Open http://127.0.0.1:8081, sign in with those, and open a batch at the Blending desk. Growers join with a mailed code, which `stet run` prints. The admin makes librarians on the People screen, and any admin can demote or disable another. This and `stet test` need Node 22.15 or later.

Anyone may join, with no quota. So one account can hold up a review by editing its return, or use about 300 MB of memory by saving nonstop. The remedy is for a librarian to disable it on the People screen, which signs it out and sets aside its returns in every open batch.

## What's proved and what's tested
`stet prove` shows that no call to the server can break these, and they're also checked at every save:
- A confirmed blend never takes more than a grower saved, and takes nothing that's set aside.
- It draws only on the returns for its own batch, and a batch never changes its variety.
- It has a share for every return that isn't set aside, though a share may round to no seeds.
- It's fair: nobody gives more per plant than a grower who has seed left, give or take one seed each.
- It has exactly the batch's size in seeds, and at least its fewest parent plants.
- A librarian confirms only the blend that they reviewed, and only if no return or target has changed since.
- A closed batch and its returns never change, even when someone is disabled or enabled.
- Only its grower changes a return. Only a librarian runs a batch, sets a return aside or ticks seed off.
- Seed is only ticked off for a grower whom a confirmed blend takes seed from.

Those proofs are about this release's changes. On data that another release saved, a start checks that each confirmed blend takes only what was saved for its batch and isn't set aside, and that each note and reason belongs to its grower. It doesn't check the other rules.

These are proved too, each as far as it says:

| Proved | Where the proof stops |
|-|-|
| Working out a blend always finishes, with no panic or overflow. The blend meets its target whenever its growers have enough seeds and plants between them. | It's for up to 900,000 returns in a batch, which is checked on every call. It says nothing of time, which grows with the square of the returns: Confirm took 0.14 seconds for 5,000, and the server stops a request after 10. Fetching the returns, and adding up the blend's figures, are only tested to finish. |
| A review can be started exactly when the batch is open, is as the librarian saw it, and meets its target. It can be confirmed exactly when that's still so, and the review is their own and current. | Signing in and saving to disk are only tested. |
| Disabling a grower who wasn't already disabled takes them out of every open blend, and each blend that they leave has to be reviewed again. It sets nobody else aside, and replaces no earlier reason. Enabling someone, or disabling them again, changes no batch or return. | The reason's words are only tested, and so is that a report which is on its way as they're disabled doesn't get in. Someone whom an earlier release disabled stays in a blend until a librarian sets them aside. |
| A new report saves the counts that were sent, and a withdrawal removes them. | That an edit saves what was typed is only tested. |
| A grower is sent each of their returns, with just their share of its blend to hand over. That and what they keep add up to what they saved. They're told to bring it in exactly while a confirmed blend is waiting for it. A librarian is sent the same shares, and the blend that a review would save. | It's about the server's replies. That the server does reply, and that the page draws those figures, are only tested. |
| A letter about a confirmed blend begins by asking for just its grower's share, and has them keep the rest of what they saved. If they reported several plants, it next tells them to take it evenly from that many. If that share is nothing, or the batch is called off, it tells them to keep it all. None is written for seed that's been ticked off. | What follows those words is only tested. So is that every other grower who isn't disabled gets one, at their own address, through outages and refusals. Whether the relay then delivers it isn't known. |
| A note, or a reason for setting a return aside, can only be opened for its grower or a librarian. What a grower is sent about batches and returns doesn't depend on anyone's name. | Code could still compare two notes without opening them. That no reply to a grower depends on another's note, reason or email address, on who is disabled, or on who else has a return, is only tested. So is keeping notes and reasons out of mail and logs. |

Seeds and plants are as growers report them, and a batch's parent plants are the most that its seeds could come from. Nothing can check that a return is the variety that it's said to be.

The proofs take Stet's own store, sign-in and mail libraries to work as their authors say.

The rest is only tested:
- Exactly how shares are rounded, each batch's totals and status, and which changes don't call for a new review. The server is compared with a plain model, over generated seasons.
- What a librarian is told has changed during a review, and that Set aside, Put back and Call off are refused from a page that's behind.
- The addresses and the "Account disabled" that a librarian is shown, which names have an address added, and what the question before Confirm and the jar's label say.
- That a grower is refused each librarian's route, and that no request panics. The request search can't choose a password, since that takes a mailed code, so only scenes do.
- That a variety has one open batch, which is also checked at every save.
- Accounts, every screen and the warning about lopsided blends, and that others' changes don't take away what's being typed.
- What happens with stale pages, races, lost replies and crashes. The simulations try only some orders and faults.

## Finding your way
- NOTES.md has the rules, and the questions that the brief leaves open.
- share/apportion.stet is the arithmetic, and share/blend.stet measures a blend.
- src/ is the server. state.stet is what's saved, rules.stet how it may change, and access.stet who may see it. privacy.stet is only a proof. Run `stet accept` after changing a saved type.
- site/ is the page, which starts in site/src/app.stet.

The page uses Stet's look, data tables, dialogs, menus, combobox, tooltips, toasts, avatars and icons. Tabs were left out, since a librarian should see a blend's figures, chart and returns together while reviewing it. The chart is drawn by hand, as Stet has no part for one.

## Putting it online
Stet's pages are experimental.

For a hosting service, run `stet release --verify --target x86_64-linux-gnu` and then `stet deploy docker`, which adds a Dockerfile and out/backup. Ship everything in out/, and give it these settings. `stet doc DEPLOY BACKUPS` has the rest.
- HOST=0.0.0.0 serves other machines, and PORT is 8080 by default. HOSTS lists the names that people call it by, separated by commas, such as notes.example.com or a router's nas.lan or nas.fritz.box. The server refuses any other, apart from an address or a local name such as localhost.
- STET_BEHIND_PROXY=https says that a proxy in front of it handles TLS. With no proxy, as on a local network, set it to `none`. Passwords and cookies then travel unencrypted.
- DATA is the folder that it saves in, which has to be on a disk that lasts. After the first start, set DATA_THERE=1, so that it won't start empty if that disk is missing. Back it up with `out/backup --from FOLDER --to NEW_FOLDER`, and never with cp.
- ADMIN_EMAIL and ADMIN_PASSWORD add an admin. Use an address that's yours, since its mail can reset the password. If no admin can sign in, a new address adds another.
- SMTP is the mail relay's HOST:PORT, and SMTP_LOGIN is user:password@HOST if it needs a login. MAIL_FROM is the sender's address, and SITE_URL is where a mail's links lead.
