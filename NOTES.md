# Notes

## Open questions
- **What does "divides the surplus" mean?** Here each grower keeps whatever the blend doesn't draw from their own return. The surplus isn't pooled and dealt out again, so nobody hands over seed that the batch doesn't need.
- **May a batch be confirmed with fewer seeds than its size?** Here it may not. The librarian lowers the size, or waits for more returns.
- **May a lopsided blend be confirmed?** Making up a large shortage can leave a few plants supplying most of a batch. Here the librarian is warned, and decides. The jar's label still counts every plant.
- **What if confirmed seed never arrives?** Here the blend stands, since others may already have handed theirs over, and the batch goes on showing who is still to come. The jar may then have too few parent plants, and nobody can be asked to make it up.
- **Should a disabled grower's return still count?** Here it does until it's set aside, and the batch doesn't show that they're disabled. So a blend can be confirmed on the plants of someone who can't sign in and isn't mailed. The alternative is to flag their return, or to refuse Confirm until it's set aside.
- **Should a batch need several seeds for each parent plant?** Here ten seeds from a grower's ten plants count as ten parents. Scooped from a mixed bag, they'd come from six or seven, and nothing tells a grower to take some from each plant. The alternative is to ask for that, or to count plants more cautiously.
- **How should a librarian tell two growers of one name apart?** Here anyone may take any name, at any time, and a batch shows only names. So the wrong Ann could be ticked off or set aside. The alternative is to show email addresses there too.
- **Should strangers be able to join, with no quota?** Here they can. One account can keep a review from finishing by editing its return, until it's disabled. The server also remembers each save for a day, so one that saves nonstop can use about 300 MB of memory. The alternative is invitations only, in share/joining.stet, or a daily limit.

## Rules that always hold
### Blends
- A blend never takes more than a grower saved.
- A blend never mixes varieties.
- A blend has a share for every return that isn't set aside, though a share may round to no seeds.
- A blend isn't confirmed with too few parent plants, or with any number of seeds but the batch's size.
- Nobody is asked for more seeds per plant than a grower who still has some left, apart from rounding to whole seeds.
- A librarian only confirms the blend that they reviewed. If a return or the batch's target changes meanwhile, the blend has to be reviewed again.
- A blend that meets its target can be reviewed, and then confirmed if nothing has changed.
- Once a batch is confirmed or called off, its blend and its returns never change.
- A grower is shown and mailed just their share of the blend. That and what they keep add up to what they saved. They aren't asked for it once it's ticked off.
- Seed is only ticked off once its blend is confirmed, and only for a grower whom that takes seed from.

### Who may see and do what
- **A visitor** sees nothing, and may join as a grower.
- **A grower** sees each batch and its totals, and their own returns and shares. Only they can report, change or withdraw their return. They never see another grower's name, note or return, or why that was set aside, though someone who watches the totals can work out each return's counts.
- **A librarian** is a grower who also sees every return. Only a librarian opens a batch, sets its target, sets a return aside, reviews, confirms, calls a batch off and ticks off the seed that's handed over. They can invite and disable growers.
- **An admin** is a librarian who also gives out roles.

## Other rules
- A variety has one open batch at a time, however its name is capitalized or spaced. Accents and punctuation do count, even a curly apostrophe for a straight one. Growers can only report to an open batch, and have one return each.
- A batch's variety can't be edited, even to mend its spelling. Call it off and open another.
- A return or a target has 1 to 100,000,000 seeds and 1 to 100,000 plants, and never more plants than seeds.
- A batch is meant for up to several thousand returns. With tens of thousands, a request may run past the server's time limit. Beyond 900,000 its arithmetic could overflow, so the server gives an error.
- A return counts for no more parent plants than the seeds that are drawn from it.
- A batch's count of growers, which goes on its jar's label, is of those whom it takes seed from.
- Odd seeds are drawn from the largest remainders, and in a tie from whoever joined first.
- A review can't begin until the blend meets its target. A batch has one reviewer at a time, and another librarian can take over.
- A new or withdrawn return, an edited note, setting a return aside or putting it back, and a change that's then undone all call for a new review. Editing the instructions, or saving a return as it was, doesn't.
- A blend is lopsided if it has enough plants, but shortages leave it less varied than the target's fewest plants would be if they counted equally.
- A return that's set aside stays out until a librarian puts it back, even if its grower withdraws it and reports again. The grower sees the reason.
- A librarian is stopped from setting a return aside or putting it back if its grower has changed it since it was shown, or if another librarian has put it back or given a reason that they haven't seen.
- When a batch is confirmed or called off, each grower with a return for it is mailed. A disabled grower isn't, though their return counts until it's set aside. Nor is one whose seed is ticked off before their letter goes.
- A letter that the relay refuses is tried again, every ten minutes or so, until it's taken. To stop that for a dead address, disable its grower.
- The numbers of plants that are suggested for common crops are only advice.
