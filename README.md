# Outback Grocery Order Line
This is a server for an outback roadhouse that orders groceries for distant households. Each household calls in over a plain TCP connection, and keeps a standing order with a few typed commands, which suits a slow link.

The weekly truck doesn't always bring all that was ordered. When it's short, the server shares out what came, uses the substitutes that each household has said it will take, and favours those who went short last time. It then writes a packing list that explains every change, bills each box, and keeps an account for each household.

## A first week
In this week, Ann and Bob order 7 milk between them, and only 3 arrive.

**Start the server.** These lines build it, make up and print a secret token for the shopkeeper, and start it with no data:

    stet build
    export KEEPER_TOKEN=$(openssl rand -hex 16); echo $KEEPER_TOKEN
    tmp/main --listen 127.0.0.1:7070 --data data --zone Australia/Darwin

`--data` is the folder where it saves everything, and `--zone` is the shop's time zone. Both default to the values above. The line isn't encrypted, and anyone who can watch it can read the sign-in codes, so put it on a private network or behind a tunnel.

Each block below is one call. Begin it in another terminal with `nc 127.0.0.1 7070`, or any other line client. Type what follows each `>`, with the real token or code in place of the words in angle brackets. The other lines are the server's.

**The shopkeeper lists the goods and their prices, and enrols the households.** Each household is given the LOGIN line that ENROL prints.

    OK Outback order line. Sign in, or try HELP
    > KEEPER <token>
    OK hello, shopkeeper: week 1 is open, with no cutoff set
    > ITEM milk 2 L full cream
    OK milk: 2 L full cream
    > PRICE milk 4.50
    OK milk: $4.50
    > ITEM uht 1 L long life
    OK uht: 1 L long life
    > PRICE uht 2.00
    OK uht: $2.00
    > ENROL ann
    OK ann signs in with LOGIN ann <ann's code>
    > ENROL bob
    OK bob signs in with LOGIN bob <bob's code>
    > QUIT
    OK goodbye

**Ann orders.** She wants 2 milk every week, but 4 this time, and will take long-life milk instead.

    OK Outback order line. Sign in, or try HELP
    > LOGIN ann <ann's code>
    OK hello, ann: week 1 is open, with no cutoff set
    > SET milk 2
    OK milk: 2 a week (week 1)
    > ONCE milk 4
    OK milk: 2 a week, 4 this week only (week 1)
    > SUBS milk uht
    OK milk: 2 a week, 4 this week only, or else uht (week 1)
    > QUIT
    OK goodbye

**Bob orders.** He wants 3 milk every week, and can't do without it.

    OK Outback order line. Sign in, or try HELP
    > LOGIN bob <bob's code>
    OK hello, bob: week 1 is open, with no cutoff set
    > SET milk 3
    OK milk: 3 a week (week 1)
    > ESSENTIAL milk
    OK milk: 3 a week, essential (week 1)
    > QUIT
    OK goodbye

**The shopkeeper closes the week, and shares out the truck.** Orders close at the weekly cutoff, or here by hand. Any later change counts for the next week, even while the truck is still to come. ARRIVED takes an item, how many came, and the week. PROPOSE shows a numbered proposal for dividing them, and CONFIRM makes that one final.

    OK Outback order line. Sign in, or try HELP
    > KEEPER <token>
    OK hello, shopkeeper: week 1 is open, with no cutoff set
    > CLOSE 1
    OK week 1 is closed, and week 2 is open, with no cutoff set
    > TOTALS
      milk: 7 ordered
    OK 1 item (week 1, closed)
    > ARRIVED milk 3 1
    OK milk: 3 arrived (week 1)
    > ARRIVED uht 2 1
    OK uht: 2 arrived (week 1)
    > PROPOSE
      item milk: 7 ordered, 3 arrived
      item uht: 0 ordered, 2 arrived, 2 used instead
      box ann: 3 of 4, 2 substituted, $8.50
      box bob: 2 of 3, $9.00
    OK week 1, proposal 1, not confirmed
    > CONFIRM 1
    OK week 1 is confirmed, and households can read their lists
    > QUIT
    OK goodbye

**Ann reads her list and her bill.**

    OK Outback order line. Sign in, or try HELP
    > LOGIN ann <ann's code>
    OK hello, ann: week 2 is open, with no cutoff set
    > PACKING
      milk: 1 of 4, and instead 2 uht
        you asked for 4 this week, in place of your usual 2
        3 arrived, and 7 were ordered in all
        shared one at a time, and your turn was 2 of 2
        uht is substitute 1 on your list
        1 not filled: there was no more uht to spare
      1 milk at $4.50: $4.50
      2 uht for milk at $2.00: $4.00
      total $8.50
    OK ann, week 1, confirmed
    > QUIT
    OK goodbye

## Commands
A command is one line, in either case. A reply is any number of indented lines, and then `OK …` or `ERR code: …` (src/reply.stet lists the codes). Lines can be sent without waiting for replies. A change to an order sets a value and never adds to one, so until the cutoff it's safe to send again if the link drops, and its reply names the week that it counts for.

A refused line whose first word is LOGIN or KEEPER ends the call, and nothing sent after it runs. Other refusals leave a signed-in call open, even a misspelt `LOGN`, whose next lines would still be run for whoever had signed in. So **make one call for each household.**

| Anyone | |
|-|-|
| `LOGIN household code`, `KEEPER token` | Sign in |
| `HELP`, `QUIT` | List your commands, or hang up |
| `ITEMS [prefix]`, `WEEK` | Once signed in, show the catalog and its prices, or the open week and its cutoff |

| A household | |
|-|-|
| `ORDER` | Show your order, and about what it costs this week if all of it has a price |
| `SET item quantity`, `DROP item` | Change your standing order |
| `ONCE item quantity`, `SKIP`, `USUAL [item]` | Change one week only, skip it, or undo those |
| `ESSENTIAL item`, `OPTIONAL item` | Mark or unmark an essential |
| `SUBS item [substitute ...]` | Replace an item's substitutes, best first |
| `PACKING [week]` | Show what was packed for you, why, and its bill |
| `ACCOUNT [ALL]` | Show your balance, and your last 20 entries or all of them |

| The shopkeeper | |
|-|-|
| `ITEM item description`, `DELIST item` | Keep the catalog |
| `PRICE item amount` | Set a price, which ITEM keeps and DELIST clears |
| `ENROL household`, `NEWCODE household`, `REMOVE household`, `HOUSEHOLDS` | Keep the households |
| `CUTOFF yyyy-mm-dd hh:mm` | Close orders then, and at that time every week after. Until it's set, only CLOSE does |
| `CLOSE week` | Close orders now |
| `TOTALS [week]` | Add up what to order from the supplier, and what came |
| `ARRIVED item count [week [proposal]]` | Enter or correct a count. An item that isn't entered counts as 0 |
| `PROPOSE` | Divide what arrived. A corrected count, or a change to a price for that week, withdraws the proposal. After prices alone, the same lists are billed afresh |
| `REVIEW [week]`, `SHARES item [week]`, `BOX household [week]` | Show a division as a whole, for one item, or as one packing list |
| `DAMAGED household item count proposal` | Put one box right when goods are damaged in packing |
| `CONFIRM proposal` | Make it final, charge its bills, and let households read their lists |
| `PAID household amount reference`, `CHARGE household amount reference` | Enter a payment, or a charge such as freight |
| `STATEMENT household [ALL]`, `BALANCES` | Show one account, or every balance that isn't zero and their sum |

A count is for the oldest closed week that hasn't been packed. Naming a confirmed week gets `ERR stale`, and naming a later one gets `ERR early`. The week may be left out, with one exception: if it was already closed when the week before it was confirmed, counts with no week get `ERR stale` until one that names it is accepted. Only a count that names its week is sure never to reach another.

A count may also name the last proposal that was made, even if that's been withdrawn. Until a week has its own, that's the week before's, and week 1 has none. Naming any other gets `ERR stale`. Once a week has accepted a DAMAGED, or any count that names a proposal, even an unchanged one, an ARRIVED that would change any of its counts has to name one, so that an old line that's sent again can't put damaged goods back. Otherwise it gets `ERR stale`, with the line to send. These checks come after those of the week and the item.

## Goods damaged in packing
DAMAGED reports 1 to 999 damaged units in one box of the current proposal, and changes no other box. It covers units that the household ordered, and not substitutes. The week's count falls by that many. Any that are left over replace them first, and the rest come out of the box and off its bill. Turns stay as they were, and no substitute is added.

Sent before the first week's CONFIRM, `DAMAGED bob milk 1 1` gives `OK bob: 1 milk packed (week 1, proposal 2)`, and Bob's list then begins:

      milk: 1 of 3
        3 arrived, and 7 were ordered in all
        shared one at a time, and your turn was 1 of 2 (essential)
        1 not filled: you list no substitutes
        1 damaged in packing

The result is the current proposal under the next number, so it's safe to send the line again. Once that's confirmed, a line that lost units counts as short. If a count is then changed, PROPOSE divides afresh from the lowered counts.

A DAMAGED that's refused changes nothing. The first of these that applies is given:

| | |
|-|-|
| `ERR usage` | The count isn't from 1 to 999 |
| `ERR stale` | The proposal isn't the current one |
| `ERR missing` | There's no such box, or it has too few such units |
| `ERR unfair` | The box would have none of the item while another has two, or nothing for an essential while another has two of a listed substitute that it lacks. Lower the count with ARRIVED, as the reply says, and PROPOSE again |

## Prices, bills and accounts
An amount has two decimals, from `0.00` to `99999.99`.

A week is billed if any item has a price when it's proposed. Other weeks have no bills, and charge nothing. Once there are prices, PROPOSE gives `ERR missing` until everything that's wanted that week, or of which some arrived, has one.

An item's price for a week is the lower of its prices at the cutoff and at PROPOSE, or the latter if it had none at the cutoff. Only packed units are billed, and **a substitute costs its own price,** even if the item that it replaces is cheaper. In weeks that an earlier release closed, confirmed or not, it costs the lower of the two.

A PRICE that changes an item's price for the week withdraws the proposal. If no count has changed since that was made, the next PROPOSE keeps its lists, damage included, and only bills them afresh, under the next number. It divides afresh if an earlier release withdrew the proposal, or made one that gives a box two of a substitute too soon, which round 2 below rules out.

PROPOSE and REVIEW show each box's total, and CONFIRM charges it if it's above zero. After the first week and `PAID ann 9.00 r1`, Ann's `ACCOUNT` gives each entry with its date:

      2027-01-07 week 1: $8.50
      2027-01-08 paid r1: -$9.00
    OK ann: balance -$0.50

Credit is negative, and entries before the last 20 are summed as `brought forward`. An entry is never edited or forgotten, so put a mistake right with another. A reference is written like a name, and is used once in each account. Sending it again with the same command and amount changes nothing, so that's safe if the link drops. Any other reuse gives `ERR exists`.

A removed household's account stays, is charged for its closed orders, and takes PAID, CHARGE and STATEMENT. ENROL of its name gives `ERR in_use` while its balance isn't zero, or while any item has a price and it wants something in an unpacked week. The newcomer then starts an empty account, and **those commands reach only the newcomer's,** so take a `STATEMENT household ALL` first.

## How a delivery is shared
A *line* is one item on one household's order. A delivery is shared among the lines in four rounds:
1. Everyone gets one unit of each item that they ordered, while it lasts.
2. Each essential that got nothing gets one unit of a listed substitute. These are arranged to cover as many as possible. No box holds two of an item while another household has nothing for an essential, lists that item for it, and has none of it.
3. The rest of each item goes round to those who ordered it, one unit at a time.
4. What's left over goes round as substitutes, starting with the lines that have nothing. In turn, each takes its best substitute that's left, unless its box already has some of that item, ordered or substituted. Such a line waits. Those that waited then go in turn, and take their best that's left. The rest goes to whichever lines have least first.

The same turns serve every round, substitutes included, except for the lines that wait in round 4, and that in round 2 a household's second call on the same substitutes waits for everyone else's first. Each of these settles only what those above it leave tied:
1. Those who marked the item essential.
2. Those who were short of that item last time, the worst served first.
3. Those with the most misses this week. A miss is a wanted line that gets none of the item itself, even if none arrived, and whatever substitutes it gets. A line counts its household's misses on the items that ITEMS lists before it: missed essentials if it's essential, and missed optional lines if it's optional.
4. Those who were short of something else last time.
5. The week's draw, lowest lot first.

A household's lot is the SHA-256, in hex, of its lower-case name, a comma and the number of the week being packed. Anyone can check one: `printf ann,1 | sha256sum` gives Ann's for week 1, which begins 34b0. A draw is even in the long run only, so a household can lose several ties in a row.

Counting misses evens the boxes out, but can't always make them equal. Households order different things, the first two steps come ahead of it, and a miss on a late item can't be made up on an earlier one.

## Backing up and restoring
Stop the server (Ctrl-C or SIGTERM) and wait for it to exit. Put your data folder and a new name for the backup in the first line below, run all of it as one command, and start the server again:

    data=data backup=backup-2027-01-07 sh -ec '
      stop() { echo "Not backed up: $1" >&2; exit 1; }
      [ -f "$data/state.0" ] || stop "$data has no data in it"
      if [ -e "$backup" ] || [ -L "$backup" ]; then stop "$backup exists, so use a new name"; fi
      copy=$(mktemp -d "${backup%/}.unfinished.XXXXXX")
      cp -RLp "$data/." "$copy"
      diff -r "$data/" "$copy" || stop "the copy differs, so is the server still running?"
      mv "$copy" "${backup%/}"
      echo "Backed up to $backup"
    '

It copies the files themselves, even through links. Unless it prints `Backed up`, it has stopped and said why, and any `unfinished` folder can be deleted. A backup that was made by `cp -a` may be only a link, so take a new one.

The copy holds everyone's orders and accounts, so keep it private, and on another machine too. The server doesn't know about it, and still warns at startup that it has no backup. `BACKUP_SENT=none` quiets that.

To restore, stop the server and wait for it to exit, run this in the same way, and start it again:

    data=data backup=backup-2027-01-07 sh -ec '
      stop() { echo "Not restored: $1" >&2; exit 1; }
      if [ -L "${backup%/}" ] || [ "$backup" -ef "$data" ]; then stop "$backup is a link, or the data itself"; fi
      [ -f "$backup/state.0" ] || stop "$backup has no data in it"
      if [ -d "$data" ]; then data=$(realpath "$data"); else data=${data%/}; fi
      aside=$(mktemp -d "$data-before-restore.XXXXXX")
      cp -RLp "$backup/." "$aside/unfinished"
      if [ -e "$data" ] || [ -L "$data" ]; then mv "$data" "$aside/data"; fi
      mv "$aside/unfinished" "$data"
      echo "Restored to $data. Anything that was there is in $aside"
    '

Unless it prints `Restored`, it has stopped and said why. It deletes nothing, and only moves the old data aside once the copy is whole. If the data folder is a link, the folder that it points to is replaced. If that's gone, a plain folder takes the link's place. A disk's mount point can't be moved aside, so keep the data in a folder inside one.

Everything since the backup is undone, including NEWCODE, REMOVE, PRICE, DAMAGED, PAID and CHARGE, so send those again. `KEEPER_TOKEN` and `--zone` aren't in the folder.

Data from an earlier release opens as it is. An earlier release may refuse what this one saves, so going back takes a backup from before the upgrade.

## Limits
The owner has settled these as they stand.

Sharing:
- `ERR unfair` covers optional items too. If Ann's only tea breaks while Bob has two, the shopkeeper has to lower the count and open Bob's box.
- An essential that doesn't come takes one unit of its substitute ahead of anyone's second, even if they ordered it. So several cheap essentials can take most of another household's dear goods, at those goods' own price.
- Ordering something that never comes counts as a miss, so it wins ties, and costs nothing.
- Ordering far too much always counts as short last time, so it wins the scarce weeks.
- Two households can each get the other's first choice of substitute, where a swap would suit both.

Lines that are sent again:
- Damage that's only entered as a lower count can be undone by an earlier count that's sent again. After `ARRIVED tea 3 1 1` and `ARRIVED tea 2 1 1`, the first puts the tea back if it's sent again before the next PROPOSE. A lower count that names no proposal isn't protected at all. Only goods that a DAMAGED took out are safe from every line that was accepted before it.
- A PAID or CHARGE that's sent again after its name has been reused is entered in the newcomer's account, which then shows its reference.
- A CUTOFF that's sent again after an early CLOSE brings the next week's cutoff forward to its date. The reply shows the date.
- A SKIP, or any other change to an order, that's sent again after the cutoff counts for the next week too. The reply names the week.

Bills:
- If a name was reused before there were any prices, the old household's box can be billed, and is then charged to nobody.

The line:
- A sign-in that isn't recognized leaves the last household signed in. That includes a pasted LOGIN with a byte-order mark before it, or a no-break space after it.
- One caller, even a stranger, can fill the line with calls that keep sending, and keep everyone else off it.
- When memory is short, PROPOSE drops the call with no reply, and only the log says why. The week can't be packed until there's more.
- A `KEEPER_TOKEN` with spaces in it lets the server start, but can't be used to sign in.

## What's proved, and what's only tested
*Proved* means that `stet prove` has shown it for every possible input. *Tested* means that `stet test --scripts` tries it on examples, many of them random.

The proofs assume that the library which saves the data works as its authors say, and that memory doesn't run out. Most are about the code for one command, and don't rule out its stopping on an internal error. It's only tested that a typed line reaches the right code with the right values, that replies show the right words and figures, that callers can act at once, and that a change answered with OK survives a crash. Anything that isn't called proved below is at most tested, including the cutoff's timing, the quotas and the backup steps.

**Sharing.** These are proved of the lists as PROPOSE divides them, before any DAMAGED:
- No more is packed than arrived, and nobody goes short while the item, or one of their substitutes for it, is left over.
- Nobody gets more than they asked for, or a substitute that they didn't list.
- No box has two of an item while someone who ordered it has none. Nor has any box two while another household has nothing for an essential, lists that item for it, and has none of it.
- While a line has nothing and its box has none of its substitutes, round 4 gives no box a second of them.
- Turns follow the five steps under "How a delivery is shared". Among the lines for one item, a line that's short gets at least as many of it as any with a later turn, and at most one fewer than the rest.

Which substitute is chosen, who gets it first, covering as many essentials as possible and working out a lot are only tested.

**Orders and weeks.** These are proved:
- A one-week change, the cutoff and other households' changes all leave a standing order as it was.
- The cutoff files each order and price as it stood, and those never change while they're kept.
- A count that names a week is never recorded for another.
- A proposal's lists, counts and prices never change under its number. Only the current proposal can be made final, and its lists and prices then never change while they're kept.
- CONFIRM remembers just the lines that were short, for next time.
- The division is given only that week's orders and counts, and who was short before, so no price or debt affects it.
- PRICE changes no list. If it withdraws a proposal, the next PROPOSE keeps the same lists, so long as no count has changed and they pass the audit below.

The few lines that join PROPOSE's reading, dividing and storing are only tested. So is the fact that it leaves orders, counts, accounts and who was short alone.

**Money.** These are proved:
- An item's price for a week is the lower of its prices at the cutoff, if it had one, and at PROPOSE. A box's total is for just the units in it, and none costs more than its own price for the week.
- CONFIRM charges that total once, to the household's account, unless its name has passed to a newcomer.
- A PAID or CHARGE whose reference has been used in that account changes nothing.
- No entry is ever edited or removed, and a balance moves only by the entry that's added.
- A name is only reused while its balance is zero. The newcomer starts with no entries, and isn't charged for a week that had already closed.

Telling which weeks an earlier release closed is only tested, and so is ENROL's wait for a box that's still to be billed.

**Damage.** These are proved:
- DAMAGED lowers the count, and takes out of the line just the units that leftovers can't replace. The line's cost falls by their price, and no other line or box changes.
- The same DAMAGED, sent again, changes nothing.
- From then until the week is confirmed, a count only changes by a command that names the last proposal.

It's only tested that lines which are sent again therefore never put those goods back.

**Privacy.** These are proved:
- A household's commands only run for the household that signed in, while its code is good. The shopkeeper's only run for a caller whose token was accepted.
- Once a sign-in has been refused, nothing more is run on that call.
- The replies to a household depend on nothing about the others, except through its own confirmed lists. Those give its turn and the totals for an item, so where only two households ordered it, they show what the other asked for.
- No household's change alters another's order, lists or account, beyond saving a cutoff that had already passed.

It's only tested that a call begins signed out, that a line is recognized as a sign-in, that NEWCODE and REMOVE cancel the old code, and that a newcomer can't read a removed namesake's lists. The proofs don't cover how long a reply takes, the limit on wrong sign-ins, a failure to save, or anyone who can watch the line.

**Checked as it runs.** At each new proposal and each DAMAGED, an audit checks the boxes against the stored orders and counts, and nothing is saved if it fails. It looks for more packed than arrived, goods that weren't asked for, and a second unit or substitute that's given too soon. CONFIRM repeats all but the check of second substitutes. After a DAMAGED, the rules about second units rest on this audit, which is itself only tested.

## Size and speed
`slow/largest.sh "$PWD/tmp/main"` takes the built server through a week with 500 households that each order 200 items, most by the 999, with prices and an account of 25,000 entries. PROPOSE then takes about 20 s, during which other callers are served, or under a second if it only bills afresh. Every other command takes under half a second. With 13 such weeks kept, the server needs up to 2.6 GB of memory and 2 GB of disk, and starts in about 6 s. Entries are kept in memory for good, so that grows slowly with them.
