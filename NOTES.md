# Notes

## Open questions
SPEC.md is a brief, so these were decided here. The owner may want them otherwise.

1. **Who counts as "waiting for its first"?** The widest reading is used. A household that ordered an item and has none holds back everyone's second unit, whether or not it marked the item essential. A household with nothing at all for an essential also gets one unit of a listed substitute before anyone gets a second unit of that substitute, even those who ordered it. All other substitutes come from what is left over.
2. **Does "essential" outrank "shorted last time"?** Yes, within each round. Nothing limits how many items a household marks essential.
3. **May the shopkeeper change a proposed division by hand?** No, since that could break the rules below. They correct what arrived, and propose again.
4. **Does the link need encrypting?** The line is plain TCP, so sign-in codes can be read by anyone who can watch it.

## Rules that must always hold
1. We never pack more of anything than arrived.
2. Nobody gets a second unit of a scarce essential while I'm waiting for my first.
3. I only get substitutes that I listed for that item, and never more in all than I asked for.
4. A change for one week leaves my standing order as it was.
5. If I was shorted last time, I go ahead of those who weren't and need it no more than I do.
6. What's divided is my order as it stood at the cutoff, and what's packed is the division that the shopkeeper reviewed.
7. No other household can see or change my order, and a change that was answered with OK isn't lost.
