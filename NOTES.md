# Notes

## Open questions
These were decided here. The owner may want them otherwise.

1. **Does "short of something else last time" part two households that were equally short of the item itself?** No. It means a household that was short, but not of this item, as in the grounds on a list. If their misses are equal too, the draw decides.
2. **Can a proposal that an earlier release saved be confirmed, if it breaks rule 3?** Yes, as it was reviewed, since a proposal already made has to stay good. To have it divided afresh, the shopkeeper changes a count, changes it back, and proposes again.
3. **Do more misses, or being short last time, let a household's second call on the same substitutes go ahead of another's first?** No, which is an exception to rules 6 and 7. It waits even if the first call took a different substitute. Say Ann takes powder or uht for milk, and only uht for cream, and was short of both last time. Bob takes uht for cream. If just 1 powder and 1 uht come, she gets the powder and he gets the uht, though her turn for cream is first. Going strictly by turns, she would get both and he nothing.
4. **May a list give totals from which another household's order can be worked out?** Yes, as it does today, since a list has to explain a shortage. But where only two households ordered an item, "7 were ordered in all" and "your turn was 2 of 2" tell each what the other asked for, though not who it is. A turn can also show that the other marked it essential. Rule 9 is read as allowing that.
6. **Should substitutes be rearranged for optional lines too?** Today that's done only for an essential's first unit. If Ann takes uht or powder, Bob takes only uht, and 1 of each comes, Ann gets the uht, Bob gets nothing, and the powder is left over. Rearranging would fill both, but give Ann her second choice.
7. **Should an item that didn't come at all count as a miss?** It does, as the owner asked. But a household can then win ties every week by ordering things that never come and that ITEMS lists early. The shopkeeper can see that in REVIEW, but can't edit the order.
10. **Should there be a limit on one caller's open calls?** There's none on a private network. A stranger who keeps sending, or a household, can fill the line, and then others are told that it's busy.

## Rules that must always hold
1. We never pack more of anything than arrived.
2. Nobody gets a second unit of a scarce essential while I'm waiting for my first.
3. While I have nothing for an essential and none of a substitute that I listed for it, no other household's box has two of that substitute.
4. I only get substitutes that I listed for that item, and never more in all than I asked for.
5. A change for one week leaves my standing order as it was.
6. If I've missed more this week, I go ahead of anyone who needs the item no more than I do, unless they were shorter of that very item last time.
7. If I was shorted last time, I go ahead of those who weren't and need it no more than I do, unless I was only short of other items and they've missed more this week.
8. What's divided is my order as it stood at the cutoff, and what's packed is the division that the shopkeeper reviewed.
9. No other household can see or change my order, and a change that was answered with OK isn't lost.
10. Which of two tied households goes first depends only on their two lots for that week.
11. After a refused sign-in, nothing more is done on that call.
12. A count that names a week is never recorded for another.

## Other rules
- "Waiting for its first" is read widely. A household that ordered an item and has none holds back everyone's second unit, whether or not it marked the item essential. A household with nothing at all for an essential also gets one unit of a listed substitute before anyone gets a second unit of that substitute, even those who ordered it. All other substitutes come from what is left over.
- Within each round, essential outranks shorted last time. Nothing limits how many items a household marks essential.
- The shopkeeper can't change a proposed division by hand. They correct what arrived, and propose again.
- The line is plain TCP, so sign-in codes can be read by anyone who can watch it.
- A change made at or after the cutoff counts for the next week, even while the truck is still to come.
- Closing a week early uses up its cutoff. If several cutoffs pass with no command from anyone, only one week closes.
- While a cutoff that has passed can't be saved, as on a full disk, everything but HELP and QUIT is refused, even signing in.
- If `--zone` changes, the coming cutoff stays at the same moment, which WEEK shows in the new zone. From the week after, it's at the time of day that was set, in the new zone.
- Closed weeks queue up, and are packed oldest first. If a truck never comes, the shopkeeper confirms its week with nothing arrived. What's missing is never carried over as a back order.
- "Last time" is the last confirmed week in which the household wanted anything. It was short if it got fewer of the item itself than it asked for, even if substitutes made up the number.
- Among those short of an item, the first turn goes to whoever got fewest of it, then to whoever has gone without for longest, and then to whoever got fewest substitutes.
- A miss is a wanted line that gets no unit of the item itself, even if none arrived, and whatever substitutes it gets. Items are settled in the order that ITEMS lists them, and a line counts only its household's misses on earlier items. An essential line counts only missed essentials, and an optional line only missed optional lines.
- Where a line counts any misses, the grounds for its turn include "missed something else this week", placed as in the order of turns. Lists that an earlier release made count none.
- A substitute replaces one unit with one unit, whatever their sizes.
- For an essential's first unit, a spare substitute is used before one that others ordered. A household's second call on the same substitutes waits for everyone else's first.
- Where rule 3 takes back a second unit, it's the last one that was given out. The line that loses it keeps its turn for its other substitutes.
- Essential marks and substitutes last from week to week, and need the item to be on the order. `SET item 0` keeps them, and DROP clears them.
- SET doesn't undo ONCE or SKIP. SKIP lasts until the cutoff, and also covers items that are added to the standing order after it. DROP clears an item's ONCE, but not a SKIP.
- A new code or a removal takes effect on calls that are already open. A removed household's closed orders are still packed, and a new household with its name can't see them.
- An item can't be delisted while a standing order, an unpacked week or the truck has it.
- SHARES doesn't check the item's name, so a misspelt one lists nobody.
- The last 13 confirmed weeks are kept.
- Before sign-in, any refused line ends the call. So does a line over 512 bytes at any time, 15 minutes of silence, or a line that takes over 5 minutes. A line that's cut off isn't run.
- When the line is full, a new call takes the place of one that hasn't signed in and has been quiet for 5 seconds.
- The quotas are 500 households, 2,000 items, 200 items on an order, 5 substitutes for an item, 999 of an item for a household, and 1,000,000 of an item on the truck. Names are up to 32 letters, digits and hyphens.
