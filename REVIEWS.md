# Reviews

## 2027-01-08, of ca17b80
A second review of the same code, which looked where the one below didn't. I found one small bug, in the chart. I found none in upgrades, the saved data or accounts. The code hasn't changed, so the two bugs below are still open.

Unless a case says otherwise, Hidatsa (Bean) wants 600 seeds and 20 plants. Ann saved 5,000 seeds from 10 plants, Bo 380 from 20, and Cy 150 from 30.

### Bug
**The chart doesn't mark a grower as short if it's their held seed that makes them so.** This was seen in Chromium. The shares and the table are right.
- **Input:** Ann holds back 4,900, and a librarian opens the batch at the desk. The shares are 100, 350 and 150.
- **Right answer:** Ann and Cy are both marked "Short". NOTES.md says that "the chart marks a grower as short if they give all that they aren't holding back". Ann does, and gives 10 seeds a plant to Bo's 17.5.
- **What it did:** only Cy's column was hatched. Ann's was green and then "Kept" all the way up, so she looked like the grower with the most to spare. In the ticket's case 4, all three give all that they offer, and again only Cy's was hatched.

### For the owner to decide
The documents allow each of these. I tried them all, and each could hurt someone.
1. **An admin who is disabled can get back in by an invitation that they sent.** Max, an admin, invites a second address of his own as an admin. The first admin disables him. His link still works, and with that account he disables the first admin. So whoever removes an admin also has to look for invitations on the People screen, which doesn't say who sent them.
2. **A grower's last letter can tell them to keep seed that's awaited.** Ann alone reports 900 seeds from 30 plants. The batch is called off while the relay is down for 20 seconds. A new batch of Hidatsa is then opened, and she reports again before it's confirmed. She's mailed "Please hand over 600 seeds", and after that "The batch of Hidatsa (Bean) has been called off, so all your seed is yours to keep." Only the links show that these are two batches. It takes a new batch that's confirmed before the first letter is retried.
3. **A grower who is set aside is told "it's all yours to keep" while the batch is still open.** If a librarian puts them back, they aren't mailed until the blend is confirmed and asks for their seed. They may have sown it or given it away by then.
4. **A top-up's letter repeats the first instructions, which can't be edited once the blend is confirmed.** If they were "Bring it by 1 March.", a top-up for seed that missed that date still says so.
5. **A grower's first screen reads as final while a top-up could still ask them.** Once Ann is ticked off, and others are still awaited, the batch is under "Your past returns", with what she "gave" and "kept". The warning is only on the batch's page and in her letter.

### What I tried
- **Upgrades:** I built 11bc475, 71a23ab and 01f498f, filled each with batches at different stages and with unsent letters, killed it, and started this release on its data. Every share, note and tick was kept, the letters went, and I could go on to confirm, hold back and top up. The old builds then refused to start, rather than lose the new rows. Two open batches that now count as one variety stop the upgrade, as cdabd1d says.
- **Damaged data:** I removed, emptied, cut short and altered the data files, after a kill and after a clean stop. The server refused to start or lost nothing, with one exception. If it had been killed and its journal was then cut short, it started without the lost changes, and said so in its log. A second server on the folder waited, and a folder reached by a link worked. When a limit on file size stopped its writes, it refused the save, and kept all that it had accepted.
- **Accounts:** withdrawing or inviting someone who has joined, a librarian acting on an invited admin, a disabled invitee's link, ADMIN_EMAIL set to a grower's address, and 20 races of two admins demoting each other.
- **Mail:** control characters and long lines in a letter, international and odd addresses, and SITE_URL with a path. A relay that put off half of the addresses held up no others.
- **With 2,000 batches of 20 returns:** each list took under 0.1 seconds on the server, and each of 30,000 letters went once.
- **In scenes:** numbers typed in German, French and Arabic browsers, typing left over when a blend is confirmed, a shared device, losing a role or going Back with a question open, ticks made offline, the desk's search, tablets, printing and random presses.
- **Not tried:** out/backup and the Dockerfile. `stet release` passed, but `--verify` and `stet deploy docker` need tools that this copy of Stet doesn't have.

## 2027-01-08, of 12918d7
I found two bugs, both in what a librarian's page shows. I found none in the shares, the saved data, the mail or who may do what.

Unless a case says otherwise, Hidatsa (Bean) wants 600 seeds and 20 plants. Ann saved 5,000 seeds from 10 plants, Bo 380 from 20, and Cy 150 from 30.

### Bugs
**1. The table of returns can hide most of them, with no sign that there are more.**
- **Input:** 26 growers each report 90 seeds from 3 plants. A librarian opens the batch at the desk, sets "Rows per page" to 10, and goes to page 3. One grower then withdraws.
- **Right answer:** all 25 returns can still be reached. NOTES.md says that a librarian sees every return, and a review tells them to "Check the returns and notes below".
- **What it did:** the table showed 5 returns, and the page buttons, the count of rows and "Rows per page" were gone. From page 1 it showed 10. The librarian could review and confirm the blend like that, and the other 20 rows were still missing when it came to ticking seed off. A reload brings them back.

**2. A name that runs from right to left scrambles the figures after it.** Both cases were seen in Chromium, and the saved figures are right.
- **Input:** open a batch of the bean "فول بلدي" for 600 seeds. One grower reports 900 seeds from 30 plants. Confirm it, and tick them off.
- **Right answer:** the label to copy onto the jar has the crop, the variety, and then "600 seeds from 30 plants".
- **What it did:** from left to right, it read "Bean, 600 ·", the variety, and then "seeds from 30 plants".
- **Input:** Ann renames herself U+202E (the right-to-left override) followed by "Ann", as any grower may. The blend is confirmed, Ann and Bo are ticked off, and Cy is counted as 0.
- **Right answer:** the sheet says that a top-up would ask Ann for 70 more and Bo for 80 more. One grower's name shouldn't alter how another's figure reads.
- **What it did:** it showed "A top-up would ask .erom 08 rof oB dna erom 07 rof nnA".

### For the owner to decide
The documents name or allow each of these. I tried them all, and each could hurt someone.
1. **A top-up ignores what each grower has already given.** Let Cy have saved 1,500, and hold it all back until the blend is confirmed. She then blanks her number, Ann's 220 come, and Bo is counted as 0. The top-up asks Ann for 95 more and Cy for 285, so Ann's plants give 31.5 seeds each and Cy's 9.5.
2. **So a top-up can be refused when the jar could be mended.** Take the same steps with a batch of 20 seeds and 20 plants, where all three saved 500 from 10 plants and Ann's 10 come. The sheet says that "5 plants would be lacking", though 10 seeds from Cy would meet the target.
3. **The totals can give away what someone holds back.** With only Ann and Bo, and Ann holding back 700, Bo is sent 4,680 seeds saved while the batch is open, and 5,380 once it's confirmed. NOTES.md warns that totals give away a return's counts, but not this number.
4. **A tick by mistake can cost a grower their only letter.** Ann is ticked off while the relay is down, and the tick is cleared after it's back. She's awaited for 150 seeds and is never mailed, and the librarian isn't told so.
5. **The advice on size can be impossible.** With 30 plants wanted, and Cy holding back 149 and Bo 300, the warning says "In a batch of 2 seeds, every plant would count equally."
6. **A reviewer isn't told of a new note if the number held back changes with it.** Cy holds back 5 and writes "These crossed." in one save. The list of changes says only "Cy went from holding back 0 seeds to 5." It also says that "Di's 9,000 seeds from 40 plants came into the blend" when Di holds them all back.
7. **A grower who is set aside can still hold up a review.** Cy, set aside, changes her number by 1, and Confirm is refused.
8. **The two open questions in NOTES.md** work as they say. Once the blend is confirmed, Bo can't hold back 100 of his 380. If Cy is counted as 0 and then holds back 100, no librarian can tick off her 150.

### What I tried
- **On the built server, with a real mail connection:** 300 random batches, with ties, held seed and counts of up to 100,000,000. Their shares, 115 top-ups, figures, warnings and letters all matched a separate model in exact fractions, through 13 kills. I also ran 100 races of two Confirms against a new number, and tried visitors and growers on librarians' routes, edits that clash, unknown ids and odd names. Addresses that the relay refused held up no other letter.
- **With 3,000 returns:** a sheet took 0.1 seconds on the server, and 1.4 to load in Chromium. Each grower got one letter, though I killed the server while it was sending.
- **In scenes:** lost and late requests, a change while a question is open, two tabs on one return, a form left open as its blend is confirmed, odd numbers and instructions, joining while invited, and the largest figures on a phone.
- **Not tried:** damaged data files, backups, and data from an earlier release.
