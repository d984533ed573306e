# Notes

## Open questions
None.

## Rules that always hold
### Blends
- A blend never takes more than a grower saved.
- Nobody is asked for seed that they're holding back, by a blend, by a top-up or by clearing a count. What they keep always includes it.
- When nothing is held back, every share and top-up is drawn from all that was saved.
- A blend never mixes varieties.
- A blend has a share for every return that isn't set aside, though a share may round to no seeds.
- A blend isn't confirmed with too few parent plants, or with any number of seeds but the batch's size.
- Nobody is asked for more seeds per plant than a grower who still has some left that they weren't holding back, apart from rounding to whole seeds.
- A librarian only confirms the blend that they reviewed. If a return or the batch's target changes meanwhile, the blend has to be reviewed again.
- A blend that meets its target can be reviewed, and then confirmed if nothing has changed.
- Disabling a grower takes them out of every open blend, until a librarian puts them back.
- Once a batch is confirmed or called off, its blend and its returns never change, even if someone is disabled or enabled, or alters what they hold back.
- A grower is shown and mailed just what the blend, or a top-up, asks of them. What they've handed over, what's still asked and what they keep add up to what they saved. They aren't asked for seed once it's ticked off or counted.

### Jars
- Seed is only ticked off or counted once its blend is confirmed, only for a grower who was asked for it, and never as more than was asked.
- A jar's label never counts seed that didn't come in.
- However often a jar is topped up, nobody gives more than they saved, and it never exceeds the batch's size.
- Counts and top-ups never alter the confirmed blend or its returns.
- A jar is only topped up or finished while it's short, and only as the librarian was shown it.
- A top-up would bring the jar to the batch's size, with at least its fewest parent plants. It asks nothing of anyone who is set aside, is disabled, or has come short in that batch.
- A top-up never asks someone for seed that would put them above another who could still give more, per plant and counting all that they've handed over, apart from rounding to whole seeds.
- A top-up is refused for lack of seeds or plants only if no way of drawing on those who can be asked would meet the target.
- A top-up makes every earlier tick and count final.

### What's typed
- Nothing that someone types reorders the words or figures around it, on a page or in a letter.

### Who may see and do what
- **A visitor** sees nothing, and may join as a grower.
- **A grower** sees each batch and its totals, and their own returns and shares. Only they can report, change or withdraw their return, or alter what they hold back. They never see another grower's name, email address, note or return, what they hold back, why that was set aside, who came short, or whose account is disabled, though someone who watches the totals can work out each return's counts.
- **A librarian** is a grower who also sees every return. Only a librarian opens a batch, sets its target, sets a return aside, reviews, confirms, calls a batch off, ticks off or counts the seed that's handed over, and tops up or finishes a jar. They can invite and disable growers.
- **An admin** is a librarian who also gives out roles.
- An invitation that was waiting when an admin was removed gives no more than a grower's role, unless an admin raises it again.

## Other rules
- Anyone may join, with no quota. The remedy for an account that's abused is to disable it.
- Disabling or demoting an admin who has joined makes a grower of everyone who is invited and hasn't accepted, whoever invited them, and even if they're disabled. Their links still work. Whoever did it gets a notice, which stays until it's dismissed, with the name and address of each one whose role was lowered. Demoting an admin who is already disabled counts too.
- The surplus is what each grower keeps of their own return. It isn't pooled and dealt out again.
- A batch that's short of seeds isn't confirmed. The librarian lowers its size, or waits for more returns.
- A variety has one open batch at a time, however its name is capitalized or spaced. Accents and punctuation do count, even a curly apostrophe for a straight one. Growers can only report to an open batch, and have one return each.
- A new batch's variety and crop each need something visible in them. One that was saved without that still loads.
- Arabic, Hebrew and other right-to-left text is accepted anywhere, and reads in its own direction. Marks that override or set a direction, such as U+202E, are saved but left out of what's shown. They stay in a form's field, in a form's quotation of an edit that clashes, and in a letter's instructions, where no other words follow on the line.
- A batch's variety can't be edited, even to mend its spelling. Call it off and open another.
- A return or a target has 1 to 100,000,000 seeds and 1 to 100,000 plants, and never more plants than seeds.
- A batch is meant for up to several thousand returns. With tens of thousands, a request may run past the server's time limit. Beyond 900,000 its arithmetic could overflow, so the server gives an error.
- A return counts for no more parent plants than the seeds that are drawn from it, or once it's confirmed, than its seeds in the jar.
- The form for reporting asks growers to keep each plant's seed apart. Once a confirmed blend or a top-up asks for seed from a grower who reported more than one plant, they're told to take it evenly from all of those. That's in their letter, between their share and the librarian's instructions. It's also on the batch's page and on their first screen, until they're ticked off or counted.
- A batch's count of growers, which goes on its jar's label, is of those whom it takes seed from. Once it's confirmed, that's those whose seed has come in or is awaited.
- Odd seeds are drawn from the largest remainders, and in a tie from whoever joined first.
- A review can't begin until the blend meets its target. A batch has one reviewer at a time, and another librarian can take over.
- A new or withdrawn return, an edited note, a new number held back, setting a return aside or putting it back, and a change that's then undone all call for a new review. Editing the instructions, or saving a return as it was, doesn't.
- A blend is lopsided if it has enough plants, but shortages leave it less varied than the target's fewest plants would be if they counted equally. It can still be confirmed. A warning, the question before Confirm and the jar's label each say how many plants it's as varied as.
- A return that's set aside stays out until a librarian puts it back, even if its grower withdraws it and reports again. The grower sees the reason.
- A librarian is stopped from setting a return aside or putting it back if its grower has changed it since it was shown, if they've been disabled or enabled since, or if another librarian has put it back or given a reason that they haven't seen.
- Disabling someone sets aside their return in every open batch, with the reason "This account was disabled." One that's already set aside keeps its reason, and calls for no new review. Disabling someone who is already disabled changes nothing, and the returns of anyone whom an earlier release disabled stay as they were.
- Enabling someone puts nothing back. A librarian does that, and may do it while they're still disabled.
- In every batch, open or closed, librarians see "Account disabled" on a grower's row for as long as that's so. If the blend takes seed from disabled growers, the question before Confirm names them, and says that they won't be mailed.
- Names needn't be unique. The table of returns and the dialogs for setting aside and counting always show the grower's email address. Who is still to come, whom a top-up would ask, what changed, the question before Confirm, and what a screen reader calls a row's controls add it in brackets if any other account has the same name, however that's capitalized or spaced.
- When a batch is confirmed or called off, each grower with a return for it is mailed. A disabled grower isn't, even if their return is in the blend. Nor is one whose seed is ticked off or counted before their letter goes, even if that's later cleared. A late letter that says to keep it all isn't sent to someone whom a top-up has since asked.
- A letter that the relay refuses is tried again, every ten minutes or so, until it's taken. To stop that for a dead address, disable its grower.
- The table of returns has page buttons whenever it has more than 25 rows, or more than one page.
- The chart shows a column's figures whole or leaves them out. It cuts a long name short, but leaves it out if there's only room for a letter or two.
- The numbers of plants that are suggested for common crops are only advice.

### Holding seed back
- "Seeds to hold back" is a whole number, from 0 to what was saved. Blank is 0, and 0 is shown as blank. Withdrawing a return clears it.
- Blends and top-ups draw on the rest, and still weigh it by all the plants that were reported.
- A grower can alter their number until the batch is called off or "In the library", and again if a changed count brings it back from the library. Once the blend is confirmed, the number can't be more than they keep, and only affects later top-ups. Someone who needs more has to hand over less, and be counted as short. Altering it mails nobody.
- If a grower who came short holds the rest back, their number stands. A librarian can't clear the count, or raise it into that seed, until the grower lowers their number.
- The batch's page tells a grower how much of what they keep is held back, unless that's 0. Librarians have a "Held back" column whenever anyone in the batch holds some back. During a review, they're told whose number has changed.
- An open batch's gauge says "Seeds offered", and a confirmed one's "Seeds saved". The desk's column for both is "Seeds".
- An open batch's seeds, on every screen, and the advice on its size leave out what's held back. The advice also leaves out the plants of anyone who holds back all their seed. If someone holds back nearly all, its even size can be too small to use. A closed batch's seeds saved are as reported.
- The chart marks a grower as short if they give all that they aren't holding back. The hatching reaches the highest draw, or is a thin band if theirs is about that high. What they hold back is drawn above it.

### Counting in, topping up and finishing
- A tick means that all that was asked for came. A librarian can instead enter a smaller count, or 0. That grower has come short, and is no longer awaited. Entering the whole amount is a tick.
- Ticks and counts can be corrected or cleared until a later top-up is confirmed, unless that would take seed that's now held back. One from a page that hasn't shown the latest top-up is refused. So is the first one after another librarian's top-up appears on an open page, which says so and lets them press again. Otherwise the last to arrive stands.
- Once nobody is awaited, a jar with fewer seeds than the batch's size is "Short". Any librarian can top it up, or finish it as it is.
- A top-up draws first on those who have handed over fewest seeds per reported plant, and raises them to one common level, each as far as their limit. Anyone above that level is asked for nothing, and nothing is handed back. Odd seeds go as a blend's do. Each grower's limit is what they saved, less what they've handed over and what they're now holding back. Someone whose share rounded to nothing can be asked. If it can't meet the target, the sheet says how many seeds or plants would be lacking.
- The question before a top-up warns that earlier counts become final, and says how varied the jar would be. Only those whom it asks are mailed, and the batch then awaits them. If one comes short, there can be another.
- The question before finishing gives the jar's seeds and plants. The batch is then "In the library", and nobody is mailed. Changing a tick or count undoes that, but entering it again as it was doesn't.
- Topping up and finishing are both refused if any count differs from what was shown, or the top-up on offer does, as when one of its growers has been disabled or holds more back.
- A confirmed batch's figures, chart and totals of plants and growers count what has come in, plus what's awaited. Its seeds saved stay as reported. A grower's row shows their original share, any top-ups and what came, and says "Came short" if they did.
- Seed that turns up after its count is final stays out of the jar, and its grower is shown as keeping it.
- While a batch is "Awaiting seed" or "Short", a grower is warned that a top-up may ask for some of what they keep, unless they hold all of that back, are set aside or have come short. That includes someone whose share rounded to nothing. It's under their share on the batch's page, and in their letters just before any instructions. A letter goes by how things stand when it's sent.
- A grower isn't told that their figures are final. A top-up appears under "Time to hand over".
- A label is of what came in, and has the date when the blend was confirmed. If anyone came short, it says how many plants it's as varied as. With too few plants, it says how many were wanted. An empty jar has "No seed came in" and no label.
