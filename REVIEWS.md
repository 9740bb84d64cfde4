# Reviews

## 2027-01-08, at 6aea55a
No bug was found in the server itself. README.md's backup steps have two.

### Bugs, worst first
1. **If `data` is a link, the backup holds nothing.**
   - Input: `mkdir real; ln -s real data`. Start the server, and send `ENROL ann` and `PAID ann 1.00 a`. Back up as README.md says. Send `PAID ann 2.00 b`, and restore as it says.
   - Right answer: the backup is a copy, and BALANCES gives `ann: -$1.00`, since "everything since the backup is undone".
   - Seen: the backup is only another link to `real`, and BALANCES gives `ann: -$3.00`. No step warns, so a shop with its data on another disk has no backup when that's lost.
2. **A second backup on the same day restores as the first.**
   - Input: with ann at -$50.00, back up as README.md says. Send `PAID ann 100.00 y`, back up again with the same command, and restore.
   - Right answer: `ann: -$150.00`, since the payment came before the last backup. Or the second backup is refused.
   - Seen: no step warns, and BALANCES gives `ann: -$50.00`. The later copy is in a folder inside the earlier one, so it can be recovered by someone who knows to look.

### For the owner to decide
Each was seen, and could hurt a user. README.md, NOTES.md or the ticket allows them all.
1. **A batch that's sent again undoes its own DAMAGED.** Ann and Bob order 4 milk each, at $4.50. Send `ARRIVED milk 8 1`, `PROPOSE` and `DAMAGED ann milk 2 1`, and then all three again, as after a dropped link. The DAMAGED gets `ERR stale`, just as a harmless repeat does. But proposal 3 packs 8 milk when 6 are good, and bills Ann $18.00 in place of $9.00.
2. **Pricing a new item changes boxes that are taped up.** After the first DAMAGED above, send `ITEM jam j` and `PRICE jam 5.00`. Nobody ordered jam, yet the proposal is withdrawn, and the reply doesn't say so. The next one takes a milk from Bob and gives it to Ann, and Bob's list doesn't mention damage.
3. **DAMAGED is refused in an everyday case** (NOTES.md's open question). Ann orders 1 tea and Bob 2, neither as an essential, and all 3 arrive. `DAMAGED ann tea 1 1` gets `ERR unfair`. The shopkeeper has to open Bob's box, or confirm a bill for the broken tea. In the random weeks below, which had small orders and short trucks, about a fifth of otherwise valid reports were refused.
4. **A repeated payment can be counted twice.** For a removed Ann who owes $9.00, send `PAID ann 9.00 r1`, `ENROL ann`, and the same PAID again. The newcomer has $9.00 of credit, and sees the old household's reference.
5. **A sign-in that isn't recognized leaves the last household signed in.** On Ann's call, `LOGN bob x` and then `SET milk 9` change Ann's order. So does a LOGIN that looks right, but has a byte-order mark before it or a no-break space after it, as pasted text may.
6. **A stranger can keep everyone off the line.** With room for 96 calls, 96 that sent HELP each second left the next caller with `the line is busy`, until they went quiet.
7. **Ordering something that never comes wins ties.** Ann and Bob each order 1 milk, and 1 arrives. Ann has week 1's lower lot, but Bob gets it if he also orders `aaa`, of which none arrives. That costs him nothing.
8. **A box can be billed and charged to nobody.** Before any prices, Ann orders 2 milk. Send `CLOSE 1`, `REMOVE ann`, `ENROL ann`, `PRICE milk 4.50` and `ARRIVED milk 2 1`. PROPOSE shows `box ann: 2 of 2, $9.00`, and after CONFIRM, BALANCES gives `$0.00 in all`.

### Tried, and found right
- 6,800 random weeks through the built server, against a separate model: turns, how many essentials are covered, who gets a substitute first, 34,000 DAMAGED lines, bills, repeats and statements, with kills along the way.
- Numbers, dates and lines at their limits, odd text, a line cut off, a stranger, and a newcomer asking for a removed namesake's lists.
- A cutoff passing on the real clock, and cutoffs on the nights that daylight saving starts and ends.
- Twenty callers sending the same PROPOSE, DAMAGED, CONFIRM, PAID and CLOSE at once. A count, a price, a removal, a stop and a kill during a long PROPOSE.
- Data files cut short, altered or removed, a folder replaced while in use, a second server on one folder, and writes that fail. None lost a change without saying so.
- DAMAGED and CONFIRM on proposals saved by three earlier releases, including the first and the last.
- slow/largest.sh, and four other largest weeks with every line essential and filled only by substitutes. PROPOSE took at most 16 s.

The 5 and 15 minute timeouts weren't tried, nor 13 weeks at the largest size.
