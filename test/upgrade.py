#!/usr/bin/env python3
"""Starts the built server on shops that earlier builds saved. Everyone's password is the one in helpers.py."""
import sys
import tarfile
from pathlib import Path

sys.dont_write_bytecode = True
from helpers import server, signed_in


def balances(rider):
    return [line["balance"] for line in rider.call("books/mine", query={})["lines"]["rows"]]


def empty_books():
    """Rex has delivered order 1001 (₦12,500) and is carrying 1002 (₦9,000), but has no cash book."""
    manager, rex = signed_in("mo"), signed_in("rex")
    assert balances(rex) == [] and manager.call("ceiling/current") is None
    assert rex.call("rounds/today")["purse"]["carrying"] == 9_000

    rex.call("parcels/record", seen=dict(number=1002, steps=2), outcome="accepted", note="")
    assert balances(rex) == [9_000]
    manager.call("parcels/correct", seen=dict(number=1001, steps=3), outcome="shop_fault", note="Wet")
    assert balances(rex) == [-3_500, 9_000]


def old_invitations():
    """Mo, Uche and Vic are managers, and Rex is a rider. Mo has invited b as a rider, and a and c as
    managers, but that build didn't record who had."""
    mo = signed_in("mo")
    ids = {person["name"]: person["id"] for person in mo.call("people/list")}

    def invitees():
        return sorted(person["name"] for person in mo.call("people/list") if person["is_invited"])

    mo.call("people/set_disabled", id=ids["rex"], is_disabled=True)
    mo.call("people/set_role", id=ids["uche"], role="manager")
    mo.call("people/set_role", id=ids["c"], role="rider")
    assert invitees() == ["a", "b", "c"]

    mo.call("people/invite", name="b", email="b@example.com", role="rider")
    mo.call("people/set_disabled", id=ids["vic"], is_disabled=True)
    assert invitees() == ["b"]


def start_on(name, scene):
    Path(name).mkdir(mode=0o700)
    with tarfile.open(Path(__file__).parent / "data" / f"{name}.tar.gz") as saved:
        saved.extractall(name)

    with server(DATA=name):
        scene()


if __name__ == "__main__":
    start_on("before_books", empty_books)
    start_on("before_inviters", old_invitations)
