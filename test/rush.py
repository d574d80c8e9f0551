#!/usr/bin/env python3
"""Tries the built server, on its real cores, with the largest order and with forty orders at once."""
import sys
from concurrent.futures import ThreadPoolExecutor

sys.dont_write_bytecode = True
from helpers import join, line_for, new_shop, place, signed_in


def rush():
    manager = signed_in("mo")
    for _ in range(50):
        manager.call("products/add", product=dict(name="ṣ" * 80, price=1))

    # A new customer's limit is ₦15,000, and the largest order here is 50 lines of ₦99.
    ada = join("ada")
    largest = [line_for(listed, 99) for listed in ada.call("products/on_sale")]
    with ThreadPoolExecutor(40) as pool:
        replies = list(pool.map(lambda _: place(ada, largest), range(40)))

    assert sorted(status for status, _ in replies) == [200] * 3 + [400] * 37, replies
    assert ada.call("customers/my_allowance")["unpaid"] == 3 * 4_950


if __name__ == "__main__":
    with new_shop():
        rush()
