# Notes

## Rules that must always hold
1. We never pack more of anything than arrived.
2. Nobody gets a second unit of a scarce essential while I'm waiting for my first.
3. While I have nothing for an essential and none of a substitute that I listed for it, no other household's box has two of that substitute.
4. I only get substitutes that I listed for that item, and never more in all than I asked for.
5. A change for one week leaves my standing order as it was.
6. If I've missed more this week, I go ahead of anyone who needs the item no more than I do, unless they were shorter of that very item last time. The exception is that my second call on a substitute waits for everyone else's first, in just these cases:
   - In round 2, each of my essential's substitutes that's left is one that I ordered, or that an earlier essential of mine has called on. Or rule 3 takes the unit back.
   - At the start of round 4, my line has nothing, and my box already has some of its best substitute that's left, ordered or substituted.
7. If I was shorted last time, I go ahead of those who weren't and need it no more than I do, unless I was only short of other items and they've missed more this week. Here too, my second call on a substitute waits, in just the cases that rule 6 gives for round 2 and the start of round 4.
8. What's divided is my order as it stood at the cutoff, and what's packed is the division that the shopkeeper reviewed.
9. No other household can see or change my order, and a change that was answered with OK isn't lost. The exception is what the totals and turns on its own list reveal. Where only the two of us ordered an item, they give my quantity. They can also show that I marked a line essential, listed a substitute, was short last time or have missed something. A list never names me, but its turns and the weeks' lots can point to me.
10. Which of two tied households goes first depends only on their two lots for that week.
11. After a refused sign-in, nothing more is done on that call.
12. A count that names a week is never recorded for another.
13. I'm charged just the total that the shopkeeper reviewed, only for what's in my box, and no unit costs more than its own cutoff price, if it had one.
14. My balance is my charges less my payments, to the cent, each counted once.
15. No other household can see, change or inherit my account.
16. A confirmed bill never changes, and an entry is never edited or forgotten.
17. Prices and debts never affect who gets what.
18. A DAMAGED for another household's box never changes my list or my bill.
19. I'm never charged for a unit that was taken out of my box.
20. Sending the same DAMAGED again never takes out more.
21. Lines that are sent again never put goods that a DAMAGED took out back in my box or on my bill.
22. While a line of mine gets nothing in a division and my box has none of its substitutes, round 4 gives no box a second of any of them.
23. A change of price never changes what's in my box. The exception is a proposal that an earlier release withdrew, or made in breach of rule 3, which is divided afresh.

## Other rules
- "Waiting for its first" is read widely. A household that ordered an item and has none holds back everyone's second unit, whether or not it marked the item essential. A household with nothing at all for an essential also gets one unit of a listed substitute before anyone gets a second unit of that substitute, even those who ordered it. All other substitutes come from what is left over.
- Within each round, essential outranks shorted last time. Nothing limits how many items a household marks essential.
- The draw is public, so a household that ties with the same one over several weeks can work out who it is, as rule 9 says.
- Apart from DAMAGED, the shopkeeper can't change a proposed division by hand. They correct what arrived, and propose again.
- Where a box has an item both as ordered and as a substitute, DAMAGED and its reply count only the ordered units. The substitutes still count as having some, for rules 2 and 3.
- DAMAGED can't name more units than the box has, however many are left over.
- After a DAMAGED, the reasons on a list still give the count that was divided. TOTALS and REVIEW give the lowered one. An ARRIVED that names the proposal replaces that, so it should count only good units.
- A count that names a proposal makes the week's later changes name one, even if it changed nothing itself. An earlier release's DAMAGED doesn't. Until a week has its own proposal, the last one made is the week before's, and in week 1 there's none to name.
- The line is plain TCP, so sign-in codes can be read by anyone who can watch it.
- A change made at or after the cutoff counts for the next week, even while the truck is still to come.
- Closing a week early uses up its cutoff. If several cutoffs pass with no command from anyone, only one week closes.
- While a cutoff that has passed can't be saved, as on a full disk, everything but HELP and QUIT is refused, even signing in.
- If `--zone` changes, the coming cutoff stays at the same moment, which WEEK shows in the new zone. From the week after, it's at the time of day that was set, in the new zone.
- Closed weeks queue up, and are packed oldest first. If a truck never comes, the shopkeeper confirms its week with nothing arrived. What's missing is never carried over as a back order.
- For ARRIVED, a week whose cutoff had passed when the one before it was confirmed counts as already closed. In an earlier release's data, the week that's already awaited needn't be named. Week 0 gets `ERR usage`, as in other commands.
- "Last time" is the last confirmed week in which the household wanted anything. It was short if it got fewer of the item itself than it asked for, even if substitutes made up the number.
- Among those short of an item, the first turn goes to whoever got fewest of it, then to whoever has gone without for longest, and then to whoever got fewest substitutes.
- "Short of something else last time" means short, but not of this item. So it doesn't part two households that were equally short of the item itself. If their misses are equal too, the draw decides.
- A miss is a wanted line that gets no unit of the item itself, even if none arrived, and whatever substitutes it gets. Items are settled in the order that ITEMS lists them, and a line counts only its household's misses on earlier items. An essential line counts only missed essentials, and an optional line only missed optional lines.
- Where a line counts any misses, the grounds for its turn include "missed something else this week", placed as in the order of turns. Lists that an earlier release made count none. A line that DAMAGED empties isn't a miss.
- A substitute replaces one unit with one unit, whatever their sizes.
- For an essential's first unit, a spare substitute is used before one that others ordered. A household's second call on the same substitutes waits for everyone else's first, whatever its turn or its lot, and even if its first call took a different substitute.
- Substitutes are only rearranged for an essential's first unit. Any other line takes the best that's left when it goes, even if a later line then gets nothing where a swap would have filled both. A line that waits in round 4 doesn't take its next best instead, so it may end up with neither.
- A proposal that an earlier release saved keeps its division and can be confirmed, even if it breaks rule 3 or 22, or its ties weren't drawn. To have it divided afresh, the shopkeeper changes a count, changes it back, and proposes again. A DAMAGED that would leave it breaking rule 3 gets `ERR unfair`.
- Where rule 3 takes back a second unit, it's the last one that was given out. The line that loses it keeps its turn for its other substitutes.
- Essential marks and substitutes last from week to week, and need the item to be on the order. `SET item 0` keeps them, and DROP clears them.
- SET doesn't undo ONCE or SKIP. SKIP lasts until the cutoff, and also covers items that are added to the standing order after it. DROP clears an item's ONCE, but not a SKIP.
- A new code or a removal takes effect on calls that are already open. A removed household's closed orders are still packed and charged to its account. A new household with its name can't see them, and is never charged for them.
- An item can't be delisted while a standing order, an unpacked week or the truck has it.
- SHARES doesn't check the item's name, so a misspelt one lists nobody.
- The last 13 confirmed weeks are kept, with their bills.
- An amount has digits before its point, and no sign, `$` or commas. Leading zeros are allowed, as in quantities. A price of 0.00 is a price, and a payment or charge of 0.00 is an entry.
- A PRICE that changes an item's price for the awaited week withdraws the proposal even if nobody wants that item. DELIST never withdraws one. Until the next PROPOSE, the lists can't be read or take a DAMAGED.
- After a corrected count, even one that's changed back, PROPOSE divides afresh. A household that has been removed meanwhile then no longer counts as short last time.
- An item that's delisted and listed again has no price for any unpacked week until it's given one.
- A price that's set while PROPOSE is still dividing counts for that proposal.
- A week that was closed by a release without prices had none at its cutoff.
- The week that's open at an upgrade bills substitutes at their own prices, even those that were listed before it.
- Entries are listed in the order that they were made, even if the clock was set back. If `--zone` changes, their dates are shown in the new zone.
- Once a name is reused, its old entries stay in the data, but no command shows them.
- A household that an earlier release removed has an account only if it wants something in an unpacked week, or has an entry. It's charged as if it had been removed today. If that release removed two households of one name, the account is charged for any box of either that's still to be packed.
- Before sign-in, any refused line ends the call. So does a line over 512 bytes at any time, 15 minutes of silence, or a line that takes over 5 minutes. A line that's cut off isn't run.
- When the line is full, a new call takes the place of one that hasn't signed in and has been quiet for 5 seconds. If there's none, it's told that the line is busy.
- The quotas are 500 households, 2,000 items, 200 items on an order, 5 substitutes for an item, 999 of an item for a household, and 1,000,000 of an item on the truck. Names are up to 32 letters, digits and hyphens. Nothing limits an account's entries or its balance.
