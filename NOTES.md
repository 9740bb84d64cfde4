# Notes

## Rules that must always hold
1. We never pack more of anything than arrived.
2. Nobody gets a second unit of a scarce item while I'm waiting for my first, whether or not I marked it essential.
3. While I have nothing for an essential and none of a substitute that I listed for it, no other household's box has two of that substitute.
4. I only get substitutes that I listed for that item, and never more in all than I asked for.
5. A change for one week leaves my standing order as it was.
6. If I've missed more this week, I go ahead of anyone who needs the item no more than I do, unless they were shorter of that very item last time.
7. If I was shorted last time, I go ahead of those who weren't and need it no more than I do, unless I was only short of other items and they've missed more this week.
8. What's divided is my order as it stood at the cutoff, and what's packed is the division that the shopkeeper reviewed.
9. No other household can see or change my order or my account, or inherit my account. The exception is what the totals and turns on its own list reveal. Where only the two of us ordered an item, they give my quantity. They can also show that I marked a line essential, listed a substitute, was short last time or have missed something. A list never names me, but its turns and the weeks' lots can point to me.
10. Which of two tied households goes first depends only on their two lots for that week.
11. After a refused sign-in, nothing more is done on that call.
12. A count that names a week is never recorded for another.
13. I'm charged just the total that the shopkeeper reviewed, only for what's in my box, and no unit costs more than its own cutoff price, if it had one.
14. My balance is my charges less my payments, to the cent, each counted once.
15. A change that was answered with OK isn't lost.
16. A confirmed bill never changes, and an entry is never edited or forgotten.
17. Prices and debts never affect who gets what, so a change of price never changes what's in my box. The exception is a proposal that an earlier release withdrew, or made in breach of rule 3, which is then divided afresh.
18. A DAMAGED for another household's box never changes my list or my bill.
19. A unit that a DAMAGED took out of my box comes out once, and I'm never charged for it. Lines that are sent again never take out more, or put it back in my box or on my bill.
20. While a line of mine gets nothing in a division and my box has none of its substitutes, round 4 gives no box a second of any of them.

Rules 6 and 7 share one exception. My second call on a substitute waits for everyone else's first, whatever my turn or my lot, in just these cases:
- In round 2, each of my essential's substitutes that's left is one that I ordered, or that an earlier essential of mine has called on, even if that one took a different substitute. Or rule 3 takes the unit back.
- At the start of round 4, my line has nothing, and my box already has some of its best substitute that's left, ordered or substituted. The line doesn't take its next best ahead of the others, so it may end up with neither.

## Other rules
README.md gives most of them. These are the rest.

### Orders and the catalog
- Essential marks and substitutes last from week to week, and need the item to be on the order. `SET item 0` keeps them, and DROP clears them.
- SET doesn't undo ONCE or SKIP. SKIP lasts until the cutoff, and also covers items that are added to the standing order after it. DROP clears an item's ONCE, but not a SKIP.
- An item can't be delisted while a standing order, an unpacked week or the truck has it.

### Weeks
- Closing a week early uses up its cutoff. If several cutoffs pass with no command from anyone, only one week closes.
- While a cutoff that has passed can't be saved, as on a full disk, everything but HELP and QUIT is refused, even signing in.
- If `--zone` changes, the coming cutoff stays at the same moment, which WEEK shows in the new zone. From the week after, it's at the time of day that was set, in the new zone.
- If a truck never comes, the shopkeeper confirms its week with nothing arrived. What's missing is never carried over as a back order.
- For ARRIVED, a week whose cutoff had passed when the one before it was confirmed counts as already closed.
- Week 0 gets `ERR usage` in any command.
- The last 13 confirmed weeks are kept, with their bills.

### Sharing
- "Last time" is the last confirmed week in which the household wanted anything. It was short if it got fewer of the item itself than it asked for, even if substitutes made up the number.
- Among those short of an item, the first turn goes to whoever got fewest of it, then to whoever has gone without for longest, and then to whoever got fewest substitutes.
- "Short of something else last time" means short, but not of this item. So it doesn't part two households that were equally short of the item itself.
- Where a line counts any misses, the grounds for its turn include "missed something else this week", placed as in the order of turns. A line that DAMAGED empties isn't a miss.
- A substitute replaces one unit with one unit, whatever their sizes.
- For an essential's first unit, a spare substitute is used before one that others ordered. Substitutes are only rearranged for those first units, so in round 4 a line may get nothing where a swap would have filled both.
- Where rule 3 takes back a second unit, it's the last one that was given out. The line that loses it keeps its turn for its other substitutes.

### Proposals and damage
- Apart from DAMAGED, the shopkeeper can't change a proposed division by hand. They correct what arrived, and propose again.
- A PRICE can withdraw the proposal even if nobody wants that item, and DELIST never does. Until the next PROPOSE, a withdrawn proposal's lists can't be read or take a DAMAGED.
- A count that's changed and then changed back still has the week divided afresh. A household that has been removed meanwhile then no longer counts as short last time.
- Where a box has an item both as ordered and as a substitute, DAMAGED's reply counts only the ordered units. The substitutes still count as having some, for rules 2 and 3.
- After a DAMAGED, the reasons on a list still give the count that was divided. TOTALS and REVIEW give the lowered one. An ARRIVED that names the proposal replaces that, so it should count only good units.
- SHARES doesn't check the item's name, so a misspelt one lists nobody.

### Money
- An amount has digits before its point, and no sign, `$` or commas. Leading zeros are allowed, as in quantities. A price of 0.00 is a price, and a payment or charge of 0.00 is an entry.
- An item that's delisted and listed again has no price for any unpacked week until it's given one.
- A price that's set while PROPOSE is still dividing counts for that proposal.
- Entries are listed in the order that they were made, even if the clock was set back. If `--zone` changes, their dates are shown in the new zone.

### Households and calls
- A new code or a removal takes effect on calls that are already open. A removed household's closed orders are still packed.
- Before sign-in, any refused line ends the call. So does a line over 512 bytes at any time, 15 minutes of silence, or a line that takes over 5 minutes. A line that's cut off isn't run.
- When the line is full, a new call takes the place of one that hasn't signed in and has been quiet for 5 seconds. If there's none, it's told that the line is busy.
- The quotas are 500 households, 2,000 items, 200 items on an order, 5 substitutes for an item, 999 of an item for a household, and 1,000,000 of an item on the truck. Names are up to 32 letters, digits and hyphens. Nothing limits how many items are marked essential, or an account's entries or its balance.

### Data from an earlier release
- A proposal that an earlier release saved keeps its division and can be confirmed, even if it breaks rule 3 or 20, or its ties weren't drawn. To have it divided afresh, the shopkeeper changes a count, changes it back, and proposes again. A DAMAGED that would leave it breaking rule 3 gets `ERR unfair`.
- Lists from a release that didn't count misses show none, and a week that was closed by a release without prices had none at its cutoff.
- In an earlier release's data, a count needn't name the week that's already awaited, and that release's DAMAGED doesn't make it name a proposal.
- A household that an earlier release removed has an account only if it wants something in an unpacked week, or has an entry. It's charged as if it had been removed today. If that release removed two households of one name, the account is charged for any box of either that's still to be packed.
