#!/usr/bin/env python3
"""Takes the built server through a short week, with many callers at once and a kill partway.

The packing lists, bills and accounts are checked as a household reads them from a restored backup,
against the orders and prices that were sent.
The arguments are the numbers of households, of items and of items on each order, and
slow/largest.sh passes the largest that are allowed.
"""
import collections
import concurrent.futures
import random
import re
import sys
import time

import readme
import server

HOUSEHOLDS, ITEMS, LINES = map(int, sys.argv[1:] or (40, 250, 200))

Line = collections.namedtuple("Line", "wanted is_essential substitutes")


def sign_in(line):
    return server.sign_in(line, timeout=120)  # The largest PROPOSE takes a while.


def make_order(rng, items):
    return {
        item: Line(rng.choice([1, 999, 999, 999]), rng.random() < 0.5,
                   [other for other in rng.sample(items, 6) if other != item][:5])
        for item in rng.sample(items, LINES)
    }


def place_order(login, order):
    lines = []
    for item, line in order.items():
        lines += [f"SET {item} {line.wanted}", f"SUBS {item} {' '.join(line.substitutes)}"]
        if line.is_essential:
            lines.append(f"ESSENTIAL {item}")
    sign_in(login).send_all(lines)


def dollars(cents):
    return f"{cents // 100}.{cents % 100:02}"


def read_box(login, order, prices):
    """Returns the units of each item in a household's box, the items it's waiting for, and its cost."""
    box, waiting, would_take, seen = collections.Counter(), set(), set(), set()
    call, bill, total = sign_in(login), [], 0
    packing = call.send("PACKING")[:-1]
    for text in packing:
        if text.startswith("    ") or "$" in text:
            continue
        item, own, instead = re.fullmatch(
            r"  (\S+): (\d+)(?: of \d+)?(?:, and instead (.*))?", text).groups()
        units = {item: int(own)}
        for part in instead.split(", ") if instead else []:
            count, substitute = part.split()
            assert substitute in order[item].substitutes, text
            units[substitute] = int(count)
        assert sum(units.values()) <= order[item].wanted, text
        for packed, count in units.items():
            price = prices[packed]
            what = item if packed == item else f"{packed} for {item}"
            if count:
                bill.append(f"  {count} {what} at ${dollars(price)}: ${dollars(count * price)}")
            total += count * price
        box.update(units)
        seen.add(item)
        if units[item] == 0:
            waiting.add(item)
        if order[item].is_essential and sum(units.values()) == 0:
            would_take.update(order[item].substitutes)
    assert seen == set(order)
    assert [text for text in packing if "$" in text] == bill + [f"  total ${dollars(total)}"]
    assert call.send("ACCOUNT")[-1].endswith(f": balance ${dollars(total)}")
    return box, waiting | {item for item in would_take if box[item] == 0}, total


def fill_account(keeper, name):
    """Enters 50 charges and payments for each household on the line, all in one account."""
    entries = HOUSEHOLDS * 50
    keeper.send_all([f"{('CHARGE', 'PAID')[number % 2]} {name} 99999.99 {number:032}"
                     for number in range(entries)])
    assert keeper.timed(f"PAID {name} 99999.99 {1:032}")[0].endswith("$0.00, already entered")
    assert len(keeper.timed(f"STATEMENT {name}")) == 22
    assert len(keeper.timed(f"STATEMENT {name} ALL")) == entries + 1


def damage_box(keeper, name, bystander, arrived):
    """Reports all but one unit of a short line, so that none are left over to replace them."""
    box, untouched = (keeper.send(f"BOX {whose}")[:-1] for whose in (name, bystander))
    short = re.findall(r"^  (\S+): (\d+) of", "\n".join(box), re.MULTILINE)
    units, item = max((int(own) - 1, item) for item, own in short)
    assert keeper.timed(f"DAMAGED {name} {item} {units} 1") == [
        f"OK {name}: 1 {item} packed (week 1, proposal 2)"]
    assert f"    {units} damaged in packing" in keeper.send(f"BOX {name}")
    assert keeper.send(f"BOX {bystander}")[:-1] == untouched
    arrived[item] -= units
    keeper.timed(f"ARRIVED {item} {arrived[item]} 1 2")


def cut_a_price(keeper, names, prices):
    """Makes the dearest item free, which withdraws the proposal and changes no box."""
    def contents():
        return [[text for text in box[:-1] if "$" not in text]
                for box in keeper.send_all([f"BOX {name}" for name in names])]

    before, item = contents(), max(prices, key=prices.get)
    keeper.timed(f"PRICE {item} 0.00")
    prices[item] = 0
    assert keeper.timed("PROPOSE")[-1] == "OK week 1, proposal 3, not confirmed"
    assert contents() == before


def main():
    rng = random.Random(1)
    items = [f"item-{number:027}" for number in range(ITEMS)]
    names = [f"home-{number:027}" for number in range(HOUSEHOLDS)]
    orders = [make_order(rng, items) for _ in names]
    arrived = {item: rng.choice([0, 0, 7, 100, 5_000, 1_000_000]) for item in items}
    at_cutoff, later = ({item: rng.randrange(10_000_000) for item in items} for _ in range(2))
    prices = {item: min(at_cutoff[item], later[item]) for item in items}
    pool = concurrent.futures.ThreadPoolExecutor(40)

    with server.running():
        keeper = sign_in(server.KEEPER)
        keeper.send_all([f"ITEM {item} {'x' * 120}" for item in items])
        logins = [server.login_line(reply)
                  for reply in keeper.send_all([f"ENROL {name}" for name in names])]
        list(pool.map(place_order, logins, orders))
        keeper.send_all([f"PRICE {item} {dollars(cents)}" for item, cents in at_cutoff.items()])
        assert sign_in(logins[0]).timed("ORDER")[-2].startswith("  about $")
        fill_account(keeper, names[0])
        for line in ["ITEMS", "HOUSEHOLDS", "TOTALS", "CLOSE 1", f"PRICE {items[0]} 0.00"]:
            keeper.timed(line)
        keeper.send_all([f"PRICE {item} {dollars(cents)}" for item, cents in later.items()])
        keeper.send_all([f"ARRIVED {item} {count} 1" for item, count in arrived.items()])
        dividing = pool.submit(keeper.timed, "PROPOSE")
        time.sleep(0.5)
        sign_in(logins[0]).timed("SKIP")  # This is for week 2, and shouldn't wait for the division.
        assert dividing.result() == keeper.send("REVIEW")
        damage_box(keeper, names[0], names[1], arrived)
        cut_a_price(keeper, names[:10], prices)
        proposal = keeper.send("PROPOSE")

    # That server was killed, with no chance to shut down.
    with server.running() as process:
        keeper = sign_in(server.KEEPER)
        assert keeper.timed("REVIEW") == proposal
        for line in [f"SHARES {items[0]}", f"BOX {names[0]}", "CONFIRM 3"]:
            keeper.timed(line)
        server.stop(process)

    readme.complete(readme.BACK_UP)
    readme.complete(readme.RESTORE)
    with server.running() as process:
        boxes = list(pool.map(read_box, logins, orders, [prices] * HOUSEHOLDS))
        awaited = set().union(*(waiting for _, waiting, _ in boxes))
        for item in items:
            units = [box[item] for box, _, _ in boxes]
            assert sum(units) <= arrived[item], f"{item} is overpacked"
            assert item not in awaited or max(units) <= 1, f"a second {item} came too soon"

        keeper = sign_in(server.KEEPER)
        owed = sum(total for _, _, total in boxes)
        assert keeper.timed("BALANCES")[-1] == f"OK ${dollars(owed)} in all"
        server.stop(process)


main()
