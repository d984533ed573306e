# Seed Pool

A web app for a seed library. Growers report how many seeds of a variety they saved, from how many plants, and how many they want to hold back to sow. The app draws the library's next batch from the rest so that every plant counts about equally, and others make up any shortage. A librarian reviews the blend and confirms it. Each grower is then mailed how much to hand over and how much to keep, with a warning if a top-up could ask for more. The librarian ticks the seed off as it comes in, or counts it if it comes short. A jar that's left short can be topped up from those who have seed to spare, beginning with whoever has given fewest per plant, or finished as it is. Its label is of what came in.

    ADMIN_EMAIL=you@example.com ADMIN_PASSWORD=a-long-password stet run --watch

Open http://127.0.0.1:8081, sign in with those, and open a batch at the Blending desk. Growers join with a mailed code, which `stet run` prints. The admin makes librarians on the People screen, and any admin can demote or disable another. This and `stet test` need Node 22.15 or later.

Disabling or demoting an admin lowers every waiting invitation to a grower's, and says which those were. People who have joined keep their roles, so after you remove an admin, check the People screen for admins and librarians whom you don't know. If an earlier release removed one, check the invitations too.

Anyone may join, with no quota. So one account can hold up a review by editing its return, or use about 300 MB of memory by saving nonstop. The remedy is for a librarian to disable it on the People screen, which signs it out and sets aside its returns in every open batch.

## What's proved and what's tested
The proofs are about the server: what it saves, replies and writes in letters. That a page shows those figures, and sends back just what its user saw and typed, is only tested. The proofs take Stet's own store, sign-in and mail libraries to work as their authors say.

Seeds and plants are as growers report them, and what came in is as librarians record it. A batch's parent plants are the most that its seeds could come from. Nothing can check that a return is the variety that it's said to be.

`stet prove` shows that no call to the server can break these, and they're also checked at every save:
- A confirmed blend never takes more than a grower saved, and takes nothing that's set aside.
- A confirmed blend draws only on the returns for its own batch, and a batch never changes its variety.
- A confirmed blend has a share for every return that isn't set aside, though a share may round to no seeds.
- A confirmed blend is fair: nobody is asked for more per plant than a grower who had more to offer, give or take one seed each.
- A confirmed blend has exactly the batch's size in seeds, and at least its fewest parent plants. If seed doesn't come, the jar can still be finished with fewer of both.
- A librarian confirms only the blend that they reviewed, and only if no return, target or number held back has changed since.
- A closed batch, its blend and its returns never change, whatever is later counted, topped up or held back, and whoever is disabled.
- Nobody is asked for seed that they're holding back, whether by a confirmed blend, by a top-up or by clearing a count.
- Nobody holds back more than they saved, or seed that's been counted in or is awaited.
- Only its grower changes a return or what's held back. That number can't be altered once the batch is called off or "In the library".
- Only a librarian runs a batch, sets a return aside, ticks off or counts seed, or tops up or finishes a jar.
- Seed is only ticked off or counted for a grower whom a confirmed blend or its latest top-up asks, and never as more than was asked.
- A jar is only topped up or finished while it's short and nobody is awaited. Changing a tick or a count undoes finishing.
- A top-up carries over just what came in, and makes every earlier tick and count final. It asks nothing of anyone who is set aside or has come short.
- However often a jar is topped up, nobody gives more than they saved, and it never exceeds the batch's size.

A top-up also has to bring the jar to the batch's size, with at least its fewest parent plants. That's checked on every top-up, but gathering the figures that the check uses is only tested.

On data that another release saved, a start checks just four things: that each confirmed blend takes only seed that was saved for its batch and isn't set aside, that each top-up is of its batch's blend and within its size, that nobody holds back more than they saved, and that each note and reason belongs to its grower.

These are proved too, each as far as it says:

| Proved | Where the proof stops |
|-|-|
| Working out a blend or a top-up always finishes, with no panic or overflow. | It's for up to 900,000 returns in a batch, which is checked on every call. Fetching the returns and counts, and adding up the figures, are only tested to finish. Time grows with the square of the returns: Confirm took 0.14 seconds for 5,000, and the server stops a request after 10. |
| A blend meets its target whenever the seed that isn't held back is enough, and could come from enough plants. | It goes by the seeds and plants that growers report. |
| A review can be started exactly when the batch is open, is as the librarian saw it, and meets its target. It can be confirmed exactly when that's still so, and the review is their own and current. | Signing in and saving to disk are only tested. |
| A top-up's arithmetic finds all the missing seeds, or else all that can be spared. Counting all that they've handed over, nobody is asked to go higher per plant than someone who could give more, give or take a seed each. It meets the target whenever any way of drawing on those growers would. | Nothing is handed back, so a jar may still be uneven. That the arithmetic is given everyone who could be asked, and all that they could spare, is only tested. |
| A top-up that's saved has the figures that the librarian agreed to, and asks nothing of anyone who is disabled. | That topping up or finishing goes through when it should is only tested, and so is refusing to finish from a page that's behind. |
| Seed can be ticked off, counted or cleared exactly when that's for the latest request, is no more than was asked, and leaves its grower what they hold back. It's saved as it was sent, and changes nobody else's count. | Signing in and saving to disk are only tested. |
| Disabling a grower takes them out of every open blend, and each blend that they leave has to be reviewed again. It sets nobody else aside, and replaces no earlier reason. Enabling someone, or disabling them again, changes no batch or return. | That a report which is on its way as they're disabled doesn't get in is only tested. Someone whom an earlier release disabled stays in a blend until a librarian sets them aside. |
| A new report that's accepted saves the counts and the number to hold back that were sent. A withdrawal removes them. | That a report, an edit or a withdrawal is accepted when it should be is only tested. So is that an edit saves what was typed, including a new number to hold back. |
| A grower is sent each of their returns, with just what they've handed over and what's still asked. Those and what they keep add up to what they saved, and what they keep includes what they hold back. They're told to bring seed in exactly while it's awaited. | That the server does reply is only tested. |
| A grower is warned of a top-up exactly while the batch is "Awaiting seed" or "Short" and they keep more than they hold back, unless they're set aside or have come short. | Working out a batch's status is only tested. |
| A librarian is sent the blend that a review would save. Each share, count and number held back in their table of returns is right. | That the table has every return and every count is only tested. So are the seeds saved, plants and note on each row. |
| A confirmed batch's seeds count only what has come in or is awaited. Once it's "In the library", its label's seeds all came in. | That they leave out no grower's seed is only tested. So are the label's plants, growers and words. |
| A letter that asks for seed asks for just what's awaited, and says how much that leaves its grower. If they reported several plants, it says to take it evenly from that many. It has the warning if a further top-up could ask them for seed. None is written for a request that's been ticked off or counted. | The rest of the letter is only tested, including that it has no warning if they have no more to give. So is that just the right growers get a letter, at their own address, through outages and refusals. Whether the relay then delivers it isn't known. |
| A letter only tells a grower to keep it all if they've given nothing and nothing is asked, or the batch is called off. It has the warning exactly when their page would. | Who gets one is only tested, as above. |
| A note, or a reason for setting a return aside, can only be opened for its grower or a librarian. The batches and returns that a grower's pages load don't depend on anyone's name. | The rest of a grower's privacy is only tested: that no reply gives away another's note, reason or email address, or who is disabled, came short, holds seed back or has a return. So is keeping notes and reasons out of mail and logs. A batch's totals can give away a return's counts, and how much is held back. |

The rest is only tested:
- Exactly how shares and top-ups are rounded, that they draw on all that was saved when nothing is held back, each batch's totals and status, the advice on its size, and which changes don't call for a new review. The server is compared with a plain model, over generated seasons.
- What a librarian is told has changed during a review, and that Set aside, Put back and Call off are refused from a page that's behind.
- The addresses and the "Account disabled" that a librarian is shown, which names have an address added, and what the questions before confirming, topping up and finishing say.
- That a grower is refused each librarian's route, and that no request panics. The request search can't choose a password, since that takes a mailed code, so only scenes do.
- That a variety has one open batch, which is also checked at every save.
- Accounts, who may give out roles and that removing an admin lowers invitations, every screen and the warning about lopsided blends, and that others' changes don't take away what's being typed.
- That what's typed doesn't reorder the words around it, and that a new variety can be seen. The tests look for Unicode's marks that keep text apart, and don't lay it out. A mail reader that ignores those marks may still reorder a letter's line.
- What happens with stale pages, races, lost replies and crashes. The simulations try only some orders and faults.

## Finding your way
- NOTES.md has the rules.
- share/apportion.stet is the arithmetic, share/blend.stet measures a blend, and share/jar.stet follows it through counts and top-ups.
- src/ is the server. state.stet is what's saved, rules.stet how it may change, and access.stet who may see it. privacy.stet is only a proof. Run `stet accept` after changing a saved type.
- site/ is the page, which starts in site/src/app.stet. Its catalogs/en.json rewords one of Stet's messages, so that the text it quotes comes last.

The page uses Stet's look, data tables, dialogs, menus, combobox, tooltips, toasts, avatars and icons. Tabs were left out, since a librarian should see a blend's figures, chart and returns together while reviewing it. The chart is drawn by hand, as Stet has no part for one.

## Putting it online
Stet's pages are experimental.

For a hosting service, run `stet release --verify --target x86_64-linux-gnu` and then `stet deploy docker`, which adds a Dockerfile and out/backup. Ship everything in out/, and give it these settings. `stet doc DEPLOY BACKUPS` has the rest.
- HOST=0.0.0.0 serves other machines, and PORT is 8080 by default. HOSTS lists the names that people call it by, separated by commas, such as notes.example.com or a router's nas.lan or nas.fritz.box. The server refuses any other, apart from an address or a local name such as localhost.
- STET_BEHIND_PROXY=https says that a proxy in front of it handles TLS. With no proxy, as on a local network, set it to `none`. Passwords and cookies then travel unencrypted.
- DATA is the folder that it saves in, which has to be on a disk that lasts. After the first start, set DATA_THERE=1, so that it won't start empty if that disk is missing. Back it up with `out/backup --from FOLDER --to NEW_FOLDER`, and never with cp.
- ADMIN_EMAIL and ADMIN_PASSWORD add an admin. Use an address that's yours, since its mail can reset the password. If no admin can sign in, a new address adds another.
- SMTP is the mail relay's HOST:PORT, and SMTP_LOGIN is user:password@HOST if it needs a login. MAIL_FROM is the sender's address, and SITE_URL is where a mail's links lead.
