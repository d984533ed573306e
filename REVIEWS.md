# Reviews

## 2027-01-08, of 12918d7
I found two bugs, both in what a librarian's page shows. I found none in the shares, the saved data, the mail or who may do what.

Unless a case says otherwise, Hidatsa (Bean) wants 600 seeds and 20 plants. Ann saved 5,000 seeds from 10 plants, Bo 380 from 20, and Cy 150 from 30.

### Bugs
**1. The table of returns can hide most of them, with no sign that there are more.**
- **Input:** 26 growers each report 90 seeds from 3 plants. A librarian opens the batch at the desk, sets "Rows per page" to 10, and goes to page 3. One grower then withdraws.
- **Right answer:** all 25 returns can still be reached. NOTES.md says that a librarian sees every return, and a review tells them to "Check the returns and notes below".
- **What it did:** the table showed 5 returns, and the page buttons, the count of rows and "Rows per page" were gone. From page 1 it showed 10. The librarian could review and confirm the blend like that, and the other 20 rows were still missing when it came to ticking seed off. A reload brings them back.

**2. A name that runs from right to left scrambles the figures after it.** Both cases were seen in Chromium, and the saved figures are right.
- **Input:** open a batch of the bean "فول بلدي" for 600 seeds. One grower reports 900 seeds from 30 plants. Confirm it, and tick them off.
- **Right answer:** the label to copy onto the jar has the crop, the variety, and then "600 seeds from 30 plants".
- **What it did:** from left to right, it read "Bean, 600 ·", the variety, and then "seeds from 30 plants".
- **Input:** Ann renames herself U+202E (the right-to-left override) followed by "Ann", as any grower may. The blend is confirmed, Ann and Bo are ticked off, and Cy is counted as 0.
- **Right answer:** the sheet says that a top-up would ask Ann for 70 more and Bo for 80 more. One grower's name shouldn't alter how another's figure reads.
- **What it did:** it showed "A top-up would ask .erom 08 rof oB dna erom 07 rof nnA".

### For the owner to decide
The documents name or allow each of these. I tried them all, and each could hurt someone.
1. **A top-up ignores what each grower has already given.** Let Cy have saved 1,500, and hold it all back until the blend is confirmed. She then blanks her number, Ann's 220 come, and Bo is counted as 0. The top-up asks Ann for 95 more and Cy for 285, so Ann's plants give 31.5 seeds each and Cy's 9.5.
2. **So a top-up can be refused when the jar could be mended.** Take the same steps with a batch of 20 seeds and 20 plants, where all three saved 500 from 10 plants and Ann's 10 come. The sheet says that "5 plants would be lacking", though 10 seeds from Cy would meet the target.
3. **The totals can give away what someone holds back.** With only Ann and Bo, and Ann holding back 700, Bo is sent 4,680 seeds saved while the batch is open, and 5,380 once it's confirmed. NOTES.md warns that totals give away a return's counts, but not this number.
4. **A tick by mistake can cost a grower their only letter.** Ann is ticked off while the relay is down, and the tick is cleared after it's back. She's awaited for 150 seeds and is never mailed, and the librarian isn't told so.
5. **The advice on size can be impossible.** With 30 plants wanted, and Cy holding back 149 and Bo 300, the warning says "In a batch of 2 seeds, every plant would count equally."
6. **A reviewer isn't told of a new note if the number held back changes with it.** Cy holds back 5 and writes "These crossed." in one save. The list of changes says only "Cy went from holding back 0 seeds to 5." It also says that "Di's 9,000 seeds from 40 plants came into the blend" when Di holds them all back.
7. **A grower who is set aside can still hold up a review.** Cy, set aside, changes her number by 1, and Confirm is refused.
8. **The two open questions in NOTES.md** work as they say. Once the blend is confirmed, Bo can't hold back 100 of his 380. If Cy is counted as 0 and then holds back 100, no librarian can tick off her 150.

### What I tried
- **On the built server, with a real mail connection:** 300 random batches, with ties, held seed and counts of up to 100,000,000. Their shares, 115 top-ups, figures, warnings and letters all matched a separate model in exact fractions, through 13 kills. I also ran 100 races of two Confirms against a new number, and tried visitors and growers on librarians' routes, edits that clash, unknown ids and odd names. Addresses that the relay refused held up no other letter.
- **With 3,000 returns:** a sheet took 0.1 seconds on the server, and 1.4 to load in Chromium. Each grower got one letter, though I killed the server while it was sending.
- **In scenes:** lost and late requests, a change while a question is open, two tabs on one return, a form left open as its blend is confirmed, odd numbers and instructions, joining while invited, and the largest figures on a phone.
- **Not tried:** damaged data files, backups, and data from an earlier release.
