# Reviews

## 2027-01-08, at 6aea55a
No bug was found in the server itself. README.md's backup steps have two.

### Bugs, worst first
1. **If `data` is a link, the backup holds nothing.**
   - Input: `mkdir real; ln -s real data`. Start the server, and send `ENROL ann` and `PAID ann 1.00 a`. Back up as README.md says. Send `PAID ann 2.00 b`, and restore as it says.
   - Right answer: the backup is a copy, and BALANCES gives `ann: -$1.00`, since "everything since the backup is undone".
   - Seen: the backup is only another link to `real`, and BALANCES gives `ann: -$3.00`. No step warns, so a shop with its data on another disk has no backup when that's lost.
2. **A second backup on the same day restores as the first.**
   - Input: with ann at -$50.00, back up as README.md says. Send `PAID ann 100.00 y`, back up again with the same command, and restore.
   - Right answer: `ann: -$150.00`, since the payment came before the last backup. Or the second backup is refused.
   - Seen: no step warns, and BALANCES gives `ann: -$50.00`. The later copy is in a folder inside the earlier one, so it can be recovered by someone who knows to look.

### For the owner to decide
Each was seen, and could hurt a user. README.md, NOTES.md or the ticket allows them all.
1. **A batch that's sent again undoes its own DAMAGED.** Ann and Bob order 4 milk each, at $4.50. Send `ARRIVED milk 8 1`, `PROPOSE` and `DAMAGED ann milk 2 1`, and then all three again, as after a dropped link. The DAMAGED gets `ERR stale`, just as a harmless repeat does. But proposal 3 packs 8 milk when 6 are good, and bills Ann $18.00 in place of $9.00.
2. **Pricing a new item changes boxes that are taped up.** After the first DAMAGED above, send `ITEM jam j` and `PRICE jam 5.00`. Nobody ordered jam, yet the proposal is withdrawn, and the reply doesn't say so. The next one takes a milk from Bob and gives it to Ann, and Bob's list doesn't mention damage.
3. **DAMAGED is refused in an everyday case** (NOTES.md's open question). Ann orders 1 tea and Bob 2, neither as an essential, and all 3 arrive. `DAMAGED ann tea 1 1` gets `ERR unfair`. The shopkeeper has to open Bob's box, or confirm a bill for the broken tea. In the random weeks below, which had small orders and short trucks, about a fifth of otherwise valid reports were refused.
4. **A repeated payment can be counted twice.** For a removed Ann who owes $9.00, send `PAID ann 9.00 r1`, `ENROL ann`, and the same PAID again. The newcomer has $9.00 of credit, and sees the old household's reference.
5. **A sign-in that isn't recognized leaves the last household signed in.** On Ann's call, `LOGN bob x` and then `SET milk 9` change Ann's order. So does a LOGIN that looks right, but has a byte-order mark before it or a no-break space after it, as pasted text may.
6. **A stranger can keep everyone off the line.** With room for 96 calls, 96 that sent HELP each second left the next caller with `the line is busy`, until they went quiet.
7. **Ordering something that never comes wins ties.** Ann and Bob each order 1 milk, and 1 arrives. Ann has week 1's lower lot, but Bob gets it if he also orders `aaa`, of which none arrives. That costs him nothing.
8. **A box can be billed and charged to nobody.** Before any prices, Ann orders 2 milk. Send `CLOSE 1`, `REMOVE ann`, `ENROL ann`, `PRICE milk 4.50` and `ARRIVED milk 2 1`. PROPOSE shows `box ann: 2 of 2, $9.00`, and after CONFIRM, BALANCES gives `$0.00 in all`.

### Tried, and found right
- 6,800 random weeks through the built server, against a separate model: turns, how many essentials are covered, who gets a substitute first, 34,000 DAMAGED lines, bills, repeats and statements, with kills along the way.
- Numbers, dates and lines at their limits, odd text, a line cut off, a stranger, and a newcomer asking for a removed namesake's lists.
- A cutoff passing on the real clock, and cutoffs on the nights that daylight saving starts and ends.
- Twenty callers sending the same PROPOSE, DAMAGED, CONFIRM, PAID and CLOSE at once. A count, a price, a removal, a stop and a kill during a long PROPOSE.
- Data files cut short, altered or removed, a folder replaced while in use, a second server on one folder, and writes that fail. None lost a change without saying so.
- DAMAGED and CONFIRM on proposals saved by three earlier releases, including the first and the last.
- slow/largest.sh, and four other largest weeks with every line essential and filled only by substitutes. PROPOSE took at most 16 s.

The 5 and 15 minute timeouts weren't tried, nor 13 weeks at the largest size.

## 2027-01-08, at dc5ec50
This one looked where the review above didn't. It found no bug in the server either, and one more small one in README.md's restore steps. The two above are still there.

### Bugs
1. **The third restore restores nothing.**
   - Input: send `ENROL ann` and `PAID ann 1.00 a`, and back up as README.md says. Then, three times, send a `PAID ann 2.00` with a new reference, and restore with README.md's two commands.
   - Right answer: BALANCES gives `ann: -$1.00` each time, since "everything since the backup is undone".
   - Seen: the second time, the folder that's moved aside lands inside the first, with no warning. The third time, `mv` says `Directory not empty`, `cp` puts the backup inside `data`, and the server starts as usual with `ann: -$3.00`. That line from `mv` is the only sign. Nothing is lost.

### For the owner to decide
Each was seen, and could hurt a user. README.md, NOTES.md or a ticket allows them all, though 2 is arguable.
1. **Cheap essentials that don't come can buy someone else's dear goods, at the cheap price.** Bob orders 4 beef at $30.00 as an essential, and all 4 arrive. Ann orders 1 each of gum, mints and salt at $1.00, all essential with beef as the substitute, and none arrives. Ann gets 3 beef for $3.00, and Bob gets 1. The shop bills $33.00 for $120.00 of beef, and the shopkeeper can't edit her list or the division.
2. **One box gets three of a substitute while another is empty,** if the lines aren't essential. Ann orders 1 each of cream, milk and yoghurt, and Bob 1 milk, all with uht as the substitute. Only 3 uht arrive in week 1. Ann gets all three, and Bob is told `there was no more uht to spare`. README.md's "whoever has least first" turns out to mean the line and not the box. It limits the wait for a second call to round 2, but rules 6 and 7 in NOTES.md read as if that always applied.
3. **Ordering far too much always counts as short last time.** Ann orders 1 milk and Bob 999. Trucks bring 10, 1, 10, 1, 10 and 1. Bob gets 9 in each good week, and the only one in each bad week, as `short of it last time`. Ann goes without all three times.
4. **A CUTOFF that's sent again can bring a week's cutoff forward.** Send `CUTOFF 2027-01-14 17:00` and `CLOSE 2`, and week 3 is open until the 21st. Send both again, as after a dropped link, and it's open only until the 14th, so two weeks of standing orders would close in one. The replies do show the date.
5. **A SKIP that's sent again after the cutoff skips a second week.** README.md calls it safe to send again. Only `(week 3)` in place of `(week 2)` in the reply shows that another box will be empty.
6. **Two households can each get the other's first choice.** Ann and Bob each order 1 milk as an essential, with `SUBS milk uht powder` and `SUBS milk powder uht`. Cy orders 2 uht, and 2 uht and 1 powder arrive in week 1. Ann gets powder and Bob uht, and each is told that the earlier one was `gone or spoken for`. A swap would cost Cy nothing. It's rare: none of the random weeks below had it.
7. **When memory is short, PROPOSE drops the call with no reply.** With `STET_MEMORY=400M` and 200 households of 200 lines, week 5's PROPOSE did so, and again after a restart. Only the log says why, and the week can't be packed until there's more memory.
8. **A `KEEPER_TOKEN` with spaces locks the shopkeeper out.** The server starts, and the right token gets `ERR usage`.

### Tried, and found right
- The timeouts, on the real clock: 15 minutes of silence, and 5 for half a line, which wasn't run. Ten minutes' thought, a line begun just before the limit, and 13 minutes of lines split across packets all went through.
- The largest catalog arrived whole at 240 bytes a second, though that took 17 minutes and the call was then ended as silent. A call that stopped reading never ran its queued SET once it had timed out or been reset. Also 5,000 lines and a half-close, and lines sent after QUIT or a wrong code.
- 16 weeks at the largest size, with all five substitutes used on every line. PROPOSE took about 10 s, and the server used 2.6 GB of memory, 2.2 GB of disk at its peak, and 4 s to start. Five more largest weeks, built to make the search for substitutes long, took at most 11 s.
- Every reason on 29,000 packing-list lines from 3,000 random weeks, against the orders, the truck and the other boxes, and REVIEW's leftovers. The grounds in brackets weren't checked.
- 40 shops upgraded through six earlier releases, in turn or in one jump: 27,400 replies read the same afterward. Trying an earlier release on today's data harmed nothing. The last one does open it if there has been no DAMAGED, though README.md says that it can't.
- 40 kills and signals during the store's rewrite of its log, with 20 callers writing. No change that got OK was lost. Twelve calls that dropped during PROPOSE made one proposal.
- Odd line endings, telnet's opening bytes, odd times and dates, and odd values of `--data`, `--zone` and `DATA_THERE`.

A clock that jumps, and several cutoffs passing unattended, weren't tried.
