# Notes

## Open questions
- **What does "divides the surplus" mean?** Here each grower keeps whatever the blend doesn't draw from their own return. The surplus isn't pooled and dealt out again, so nobody hands over seed that the batch doesn't need.
- **May a batch be confirmed with fewer seeds than its size?** Here it may not. The librarian lowers the size, or waits for more returns.
- **May a lopsided blend be confirmed?** Making up a large shortage can leave a few plants supplying most of a batch. Here the librarian is warned, and decides.

## Rules that always hold
### Blends
- A blend never takes more than a grower saved.
- A blend never mixes varieties.
- A blend isn't confirmed with too few parent plants, or with any number of seeds but the batch's size.
- Nobody is asked for more seeds per plant than a grower who still has some left, apart from rounding to whole seeds.
- A librarian only confirms the blend that they reviewed. If a return or the batch's target changes meanwhile, the blend has to be reviewed again.
- Once a batch is confirmed or called off, its blend and its returns never change.

### Who may see and do what
- **A visitor** sees nothing, and may join as a grower.
- **A grower** sees each batch and its totals, and their own returns and shares. Only they can report, change or withdraw their return. They never see another grower's name, note or return, though with few growers the totals give the counts away.
- **A librarian** is a grower who also sees every return. Only a librarian opens a batch, sets its target, sets a return aside, reviews, confirms, calls a batch off and ticks off the seed that's handed over. They can invite and disable growers.
- **An admin** is a librarian who also gives out roles.
