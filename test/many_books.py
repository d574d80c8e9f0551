#!/usr/bin/env python3
"""Has the built server write off the small balances of many riders, asked eight times at once.

Its argument is the number of riders, for timing a larger shop by hand.
"""
import sys
import time
from concurrent.futures import ThreadPoolExecutor

sys.dont_write_bytecode = True
from helpers import join, line_for, new_shop, place, signed_in

RIDERS = int(sys.argv[1]) if len(sys.argv) > 1 else 30
PRICE = 100


def fill_the_books(manager):
    """Each person orders one thing, and then becomes a rider and delivers the next person's."""
    manager.call("products/add", product=dict(name="Matches", price=PRICE))
    people = [join(f"rider{i}") for i in range(RIDERS)]
    basket = [line_for(people[0].call("products/on_sale")[0], 1)]
    numbers = [place(person, basket)[1] for person in people]
    for listed in manager.call("people/list"):
        if listed["may_change"]:
            manager.call("people/set_role", id=listed["id"], role="rider")

    for rider, number in zip(people, numbers[1:] + numbers[:1]):
        rider.call("parcels/pick_up", seen=dict(number=number, steps=1))
        rider.call("parcels/record", seen=dict(number=number, steps=2), outcome="accepted", note="")


def timed(manager, export, **arguments):
    start = time.monotonic()
    result = manager.call(export, **arguments)
    sys.stdout.write(f"{export}: {(time.monotonic() - start) * 1000:.0f} ms\n")
    return result


def write_off():
    manager = signed_in("mo")
    fill_the_books(manager)

    shown = timed(manager, "small_balances/preview", up_to=PRICE)
    assert (len(shown["books"]), shown["total"]) == (RIDERS, RIDERS * PRICE)
    seen = {it["rider_id"]: dict(lines=it["lines"], balance=it["balance"]) for it in shown["books"]}
    request = dict(up_to=PRICE, seen=seen, reason="ọ" * 300)
    with ThreadPoolExecutor(8) as pool:
        reports = pool.map(lambda _: timed(manager, "small_balances/write_off", **request), range(8))

    told = sorted((it["books"], it["total"], len(it["skipped"])) for it in reports)
    assert told == [(0, 0, RIDERS)] * 7 + [(RIDERS, RIDERS * PRICE, 0)], told
    assert [it["balance"] for it in timed(manager, "books/list")] == [0] * RIDERS


if __name__ == "__main__":
    with new_shop():
        write_off()
