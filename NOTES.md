# Notes

## Open questions
None.

## Rules that always hold
### Blends
- A blend never mixes varieties. It has a share for every return that isn't set aside, though a share may round to no seeds.
- Nobody gives more than they saved, and a jar never exceeds its batch's size, however often it's topped up.
- Nobody is asked for seed that they're holding back, by a blend, by a top-up or by clearing a count. What they keep always includes it.
- A blend isn't confirmed, nor a jar topped up, unless that would give it exactly the batch's size in seeds, and at least its fewest parent plants.
- No blend or top-up asks someone for seed that would put them above another who could still give more. That's per plant, counting all that they've handed over, and apart from rounding to whole seeds.
- A librarian only confirms the blend that they reviewed. One that meets its target can be reviewed, and then confirmed unless a return or the target has changed meanwhile.
- Disabling a grower takes them out of every open blend, until a librarian puts them back.
- Once a batch is confirmed or called off, its blend and its returns never change, whatever is counted, topped up or held back, and whoever is disabled or enabled.
- A grower is shown and mailed just what the blend, or a top-up, asks of them. What they've handed over, what's still asked and what they keep add up to what they saved. They aren't asked for seed once it's ticked off or counted.

### Jars
- Seed is only ticked off or counted once its blend is confirmed, only for a grower who was asked for it, and never as more than was asked.
- A jar's label never counts seed that didn't come in.
- A jar is only topped up or finished while it's short, and only as the librarian was shown it.
- A top-up asks nothing of anyone who is set aside, is disabled, or has come short in that batch. It's refused for lack of seeds or plants only if no way of drawing on the rest would meet the target.
- A top-up makes every earlier tick and count final.
- Data that an earlier release saved opens with every tick and count.

### What's typed
- Nothing that someone types reorders the words or figures around it, on a page or in a letter.

### Who may see and do what
- **A visitor** sees nothing, and may join as a grower.
- **A grower** sees each batch and its totals, and their own returns and shares. Only they can report, change or withdraw their return, or alter what they hold back. They never see another grower's name, email address, note or return, what they hold back, why that was set aside, who came short, or whose account is disabled. But someone who watches the totals can work out a return's counts, and how much is held back.
- **A librarian** is a grower who also sees every return. Only a librarian opens a batch, sets its target, sets a return aside, reviews, confirms, calls a batch off, ticks off or counts the seed that's handed over, and tops up or finishes a jar. They can invite and disable growers.
- **An admin** is a librarian who also gives out roles.
- An invitation that was waiting when an admin was removed gives no more than a grower's role, unless an admin raises it again.

## Other rules
### Batches and returns
- A variety has one open batch at a time, however its name is capitalized or spaced. Accents and punctuation do count, even a curly apostrophe for a straight one. Growers can only report to an open batch, and have one return each.
- A new batch's variety and crop each need something visible in them. They can't be edited, even to mend their spelling, so call the batch off and open another.
- A return or a target has 1 to 100,000,000 seeds and 1 to 100,000 plants, and never more plants than seeds. The numbers of plants that are suggested for common crops are only advice.
- The surplus is what each grower keeps of their own return. It isn't pooled and dealt out again.
- A return counts for no more parent plants than the seeds that are drawn from it, or once it's confirmed, than its seeds in the jar.
- Odd seeds, in a blend or a top-up, are drawn from the largest remainders, and in a tie from whoever joined first.
- A blend is lopsided if it has enough plants, but shortages leave it less varied than the target's fewest plants would be if they counted equally. It can still be confirmed. A warning and the question before Confirm say how many plants it's as varied as.

### Holding seed back
- "Seeds to hold back" is a whole number, from 0 to what was saved. Blank is 0, and 0 is shown as blank. Withdrawing a return clears it. Blends and top-ups draw on the rest, and still weigh it by all the plants that were reported.
- A grower can alter their number unless the batch is called off or "In the library". Once the blend is confirmed, the number can't be more than they keep, and only affects later top-ups. Someone who needs more has to hand over less, and be counted as short. If they then hold that seed back, a librarian can't clear the count, or raise it into that seed, until they lower their number.
- The batch's page tells a grower how much of what they keep is held back, unless that's 0. Librarians have a "Held back" column whenever anyone in the batch holds some back.
- The advice on a batch's size leaves out what's held back, and the plants of anyone who holds back all their seed. If someone holds back nearly all, its even size can be too small to use.

### Reviews
- A review can't begin until the blend meets its target. If it's short of seeds, the librarian lowers its size, or waits for more returns. A batch has one reviewer at a time, and another librarian can take over.
- A new or withdrawn return, an edited note, a new number held back, setting a return aside or putting it back, and a change that's then undone all call for a new review. So does an edit by someone who is set aside. Editing the instructions, or saving a return as it was, doesn't.
- The reviewer gets a list of what changed, including whose number held back did. It doesn't mention a new note if the counts or the held seed changed with it.

### Setting aside and disabling
- A return that's set aside stays out until a librarian puts it back, even if its grower withdraws it and reports again. The grower sees the reason, and is told that their seed is all theirs, though it may yet be put back.
- A librarian is stopped from setting a return aside or putting it back if its grower has changed it since it was shown, if they've been disabled or enabled since, or if another librarian has put it back or given a reason that they haven't seen.
- Disabling someone sets their open returns aside with the reason "This account was disabled." One that's already set aside keeps its reason, and calls for no new review. Disabling them again changes nothing, and enabling them puts nothing back. A librarian does that, and may do it while they're still disabled.
- In every batch, open or closed, librarians see "Account disabled" on a grower's row for as long as that's so. If the blend takes seed from disabled growers, the question before Confirm names them, and says that they won't be mailed.
- Removing an admin lowers an invitation whoever sent it, and even if it's disabled. Its link still works. Demoting an admin who is already disabled counts as removing them, but nothing that's done to one who hasn't joined does. The notice has each name and address, and stays until it's dismissed.

### Counting in, topping up and finishing
- A count can be 0, and a count of the whole amount is a tick. Someone who is counted as fewer has come short, and is no longer awaited.
- Ticks and counts can be corrected or cleared until the next top-up. One from a page that hasn't shown the latest top-up is refused. So is the first one after another librarian's top-up appears on an open page, which says so and lets them press again. Otherwise the last to arrive stands.
- Seed that turns up after its count is final stays out of the jar, and its grower is shown as keeping it.
- A top-up raises those who have handed over fewest seeds per reported plant to one common level, each as far as they can spare. Anyone above that level is asked for nothing, and nothing is handed back. Someone whose share rounded to nothing can be asked. If it can't meet the target, the sheet says how many seeds or plants would be lacking. If it comes short, there can be another.
- The question before a top-up warns that earlier counts become final, and says how varied the jar would be. The one before finishing gives the jar's seeds and plants.
- Once nobody is awaited, a jar with fewer seeds than its batch's size is "Short", and any librarian can top it up or finish it. Both are refused if any count differs from what was shown, or the top-up on offer does, as when one of its growers has been disabled or holds more back.
- A finished jar is "In the library". Changing a tick or count undoes that, but entering it again as it was doesn't.
- A label has the date when the blend was confirmed. If it's lopsided or anyone came short, it says how many plants it's as varied as. With too few plants, it says how many were wanted. An empty jar has "No seed came in" and no label.

### What growers are told
- Each grower with a return is mailed when its batch is confirmed or called off, and each one whom a top-up asks is mailed then. Nobody is mailed when they're put back, when a number held back is altered, or when a jar is finished. A disabled grower gets no letter, even if their return is in the blend.
- A letter goes by how things stand when it's sent. So it's dropped if its seed has been ticked off or counted, even if that's later cleared, or if it would say to keep it all and a top-up has since asked for some.
- A letter that the relay refuses is tried again, every ten minutes or so, until it's taken. So a late "called off" letter can follow a new batch's request for the same variety. To stop the tries for a dead address, disable its grower.
- A top-up's letter repeats the batch's first instructions, which can't be edited once the blend is confirmed.
- The form for reporting asks growers to keep each plant's seed apart. One who reported several plants is told to take what's asked evenly from all of them. That's in their letter, after their share, and on the batch's page and their first screen until they're ticked off or counted.
- While a batch is "Awaiting seed" or "Short", a grower is warned that a top-up may ask for some of what they keep, unless they hold all of that back, are set aside or have come short. That includes someone whose share rounded to nothing. It's under their share on the batch's page, and in their letters just before any instructions.
- A grower isn't told that their figures are final. A batch can be under "Your past returns" while a top-up could still ask them, and is back under "Time to hand over" if one does.

### Figures, tables and names
- An open batch's gauge says "Seeds offered", which leaves out what's held back. A confirmed one's says "Seeds saved", and a closed batch's seeds are as reported. The desk's column for both is "Seeds".
- A batch's count of growers is of those whom it takes seed from. Once it's confirmed, that count, its plants, its figures and its chart go by what has come in, plus what's awaited. A grower's row shows their original share, any top-ups and what came, and says "Came short" if they did.
- The table of returns has page buttons whenever it has more than 25 rows, or more than one page.
- The chart marks a grower as short if they give all that they aren't holding back. The hatching reaches the highest draw, or is a thin band if theirs is about that high. What they hold back is drawn above it.
- The chart shows a column's figures whole or leaves them out. It cuts a long name short, but leaves it out if there's only room for a letter or two.
- Names needn't be unique. The table of returns and the dialogs for setting aside and counting always show the grower's email address. Who is still to come, whom a top-up would ask, what changed, the question before Confirm, and what a screen reader calls a row's controls add it in brackets if any other account has the same name, however that's capitalized or spaced.
- Arabic, Hebrew and other right-to-left text is accepted anywhere, and reads in its own direction. Marks that override or set a direction, such as U+202E, are saved but left out of what's shown. They stay in a form's field, in a form's quotation of an edit that clashes, and in a letter's instructions, where no other words follow on the line.
- A batch is meant for up to several thousand returns. With tens of thousands, a request may run past the server's time limit. Beyond 900,000 its arithmetic could overflow, so the server gives an error.
