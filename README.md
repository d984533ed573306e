# Seed Pool

Seed Pool is a web app for a seed library that refills its jars from the seed that its growers save. If one large harvest filled most of a jar, the variety would narrow to a few plants. So the app works out how much each grower should hand over for every parent plant to count about equally, and they keep the rest.

A *batch* is the library's next jar of one variety. Each grower reports a *return*, which says how many seeds they saved, from how many plants, and how many they want to *hold back* to sow. The *blend* gives each return a *share* to hand over. A librarian reviews the blend, confirms it, and then counts the seed in.

## One batch, from opening to its label
You need Stet, and Node 22.15 or later. Run this in the project's folder, and open http://127.0.0.1:8081. It prints each email in the terminal instead of sending it.

    ADMIN_EMAIL=you@example.com ADMIN_PASSWORD=a-long-password stet run --watch

1. **Open the batch.** Sign in with that address and password. You're an admin, who can do all that a librarian does. Go to "Blending desk" and press "Open a batch". Enter Hidatsa as the variety, Bean as the crop, 600 as the size and 20 as the fewest parent plants. Press "Open it", and sign out.
2. **Report three returns.** For each grower below, press "Create an account", fill in the form and press "Join". Enter the code from the terminal, and press "Join" again. Then choose Hidatsa, enter their seeds and plants, press "Report my seed", and sign out.

   | Name | Email | Seeds saved | Plants they came from |
   |-|-|-|-|
   | Ann | ann@example.com | 5,000 | 10 |
   | Bo | bo@example.com | 380 | 20 |
   | Cy | cy@example.com | 150 | 30 |

3. **Confirm the blend.** Sign in as yourself again, and choose Hidatsa at the Blending desk. An even blend would take 10 seeds from each of the 60 plants, but Cy only has 5 a plant. So Cy gives all 150, and the others make up the shortage at 15 a plant, which is 150 from Ann and 300 from Bo. Press "Review the blend", "Confirm the blend" and "Confirm it". Each grower is mailed, and Bo's letter says "Please hand over 300 seeds, and keep 80."
4. **Count the seed in.** Say that Ann and Bo bring their shares, and Cy brings nothing. Tick the "Received" box for Ann and for Bo. On Cy's row, press "Count", enter 0 and press "Save the count". The page now says "The jar is short".
5. **Top the jar up.** A *top-up* asks those who have seed to spare for what's missing, and this one would ask Ann for 70 more and Bo for 80 more. Press "Top up the jar" and "Top it up", and tick them both off again. You could instead have pressed "Finish as it is", and kept a smaller jar.
6. **Label the jar.** The page shows this label, followed by the day that you confirmed the blend.

       Bean, Hidatsa · 600 seeds from 30 plants · as varied as 30 plants · 2 growers

"As varied as" says how many plants, all counting equally, would make a jar like this one. While a batch is open, a librarian can also change its size, call it off, or *set aside* a return that shouldn't go in, as when its seed may have crossed. NOTES.md has the full rules.

## What's proved and what's only tested
`stet prove` shows that no call to the server can break these rules. The server also checks them at every save.
- Nobody is asked for more than they saved, or for seed that they're holding back.
- A confirmed blend draws only on its own batch's returns, and has a share for each one that isn't set aside.
- A confirmed blend has exactly the batch's size in seeds, and at least its fewest parent plants.
- A confirmed blend is fair. Nobody is asked for more per plant than a grower who had more to offer, give or take a seed each.
- A librarian confirms only the blend that they reviewed, and only if no return, target or number held back has changed since. After that, the blend and its returns never change.
- Seed is never counted as more than was asked for, and a jar never exceeds its batch's size.
- A jar is only topped up or finished while it's short. A top-up asks nothing of anyone who is set aside or brought less than they were asked for, and it makes the earlier counts final.
- Only its grower changes a return. Only a librarian runs a batch, sets a return aside or counts seed in.

These are proved in part.
- A blend's arithmetic always finishes, for up to 900,000 returns, and meets the batch's target whenever enough seed is offered, from enough plants. Exactly how it rounds is only tested.
- A top-up's arithmetic draws first on those who have given fewest per plant, give or take a seed, and meets the target if any way of drawing on them would. That it's given the right growers is only tested. The server checks on every top-up that it would meet the target.
- What the server tells a grower to hand over and to keep, for their page or in a letter, matches the blend and the counts. Who gets a letter, and the rest of its words, are only tested.
- Every seed on a label was counted in. That the label leaves none out, and its plants and growers, are only tested.
- Disabling a grower takes them out of every open blend. That a report which is already on its way stays out is only tested.
- A grower's note, or the reason for setting their return aside, can only be opened for them or a librarian. The rest of a grower's privacy is only tested.
- A tick that an earlier release saved can only become a count of the whole share. That a start converts every one is only tested.

Take everything else as only tested. That includes every screen, accounts and roles, each batch's status and totals, and what happens with stale pages, races, lost replies and crashes. `stet test` plays scenes against the real server and page, compares generated seasons with a plain model, and follows the example above. Its simulations try only some orders and faults.

The proofs take Stet's own store, sign-in and mail libraries to work as their authors say. They cover this release's changes, so data that another release saved only gets a few checks as the server starts. Nothing can check that growers and librarians count truly, or that a return is the variety that it's said to be.

## Looking after accounts
Anyone may join as a grower, with no quota. On the People screen, librarians can invite and disable growers, and admins give out roles. One account can hold up a review by editing its return, or use about 300 MB of memory by saving nonstop. The remedy is to disable it, which signs it out and sets aside its returns in every open batch.

To remove an admin, have another admin disable or demote them on the People screen. That lowers every waiting invitation to a grower's, and a notice says which those were. People who have joined keep their roles, so then check that screen for admins and librarians whom you don't know.

If an earlier release removed an admin, check the waiting invitations too. If one disabled a grower, their returns may still need setting aside.

## Putting it online
Stet's pages are experimental.

For a hosting service, run `stet release --verify --target x86_64-linux-gnu` and then `stet deploy docker`, which adds a Dockerfile and out/backup. Ship everything in out/, and give it these settings. `stet doc DEPLOY BACKUPS` has the rest.
- HOST=0.0.0.0 serves other machines, and PORT is 8080 by default. HOSTS lists the names that people call it by, separated by commas, such as notes.example.com or a router's nas.lan or nas.fritz.box. The server refuses any other, apart from an address or a local name such as localhost.
- STET_BEHIND_PROXY=https says that a proxy in front of it handles TLS. With no proxy, as on a local network, set it to `none`. Passwords and cookies then travel unencrypted.
- DATA is the folder that it saves in, which has to be on a disk that lasts. After the first start, set DATA_THERE=1, so that it won't start empty if that disk is missing. Back it up with `out/backup --from FOLDER --to NEW_FOLDER`, and never with cp.
- ADMIN_EMAIL and ADMIN_PASSWORD add an admin. Use an address that's yours, since its mail can reset the password. If no admin can sign in, a new address adds another.
- SMTP is the mail relay's HOST:PORT, and SMTP_LOGIN is user:password@HOST if it needs a login. MAIL_FROM is the sender's address, and SITE_URL is where a mail's links lead.

The first start on an earlier release's data converts its ticks, which took under 3 seconds for 56,000. A page that's open during an upgrade may ask to be reloaded.

## Finding your way in the code
AGENTS.md says what to keep in mind when you change something.
- share/ has what both the server and the page use. apportion.stet is the arithmetic, blend.stet measures a blend, jar.stet follows it through counts and top-ups, and portions.stet says what a grower keeps and can spare.
- src/ is the server. state.stet is what's saved, and state/ lists the rules and reads blends, jars and held seed. rules.stet has the check behind each rule, and access.stet says who may see what. privacy.stet is only a proof. The tests' shared steps are in helpers/.
- site/ is the page, which starts in site/src/app.stet. Its catalogs/en.json rewords one of Stet's messages, so that the text it quotes comes last.

The page uses Stet's look, data tables, dialogs, menus, combobox, tooltips, toasts, avatars and icons. Tabs were left out, since a librarian should see a blend's figures, chart and returns together while reviewing it. The chart is drawn by hand, as Stet has no part for one.
