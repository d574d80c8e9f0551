#!/usr/bin/env python3
"""Starts the built server on a shop that was saved by the last build before there were cash books.

In that shop, Rex has delivered order 1001 (₦12,500) and is carrying 1002 (₦9,000). Everyone's
password is the one in rush.py.
"""
import os
import subprocess
import sys
import tarfile
from pathlib import Path

sys.dont_write_bytecode = True
from rush import LOG, PASSWORD, Person, eventually


def signed_in(name):
    person, email = Person(), f"{name}@example.com"
    eventually(lambda: person.call("account/sign_in", email=email, password=PASSWORD))
    return person


def balances(rider):
    return [line["balance"] for line in rider.call("books/mine", query={})["lines"]["rows"]]


def upgrade():
    manager, rex = signed_in("mo"), signed_in("rex")
    assert balances(rex) == [] and manager.call("ceiling/current") is None
    assert rex.call("rounds/today")["purse"]["carrying"] == 9_000

    rex.call("parcels/record", seen=dict(number=1002, steps=2), outcome="accepted", note="")
    assert balances(rex) == [9_000]
    manager.call("parcels/correct", seen=dict(number=1001, steps=3), outcome="shop_fault", note="Wet")
    assert balances(rex) == [-3_500, 9_000]


if __name__ == "__main__":
    Path("data").mkdir(mode=0o700)
    with tarfile.open(Path(__file__).parent / "data" / "before_books.tar.gz") as saved:
        saved.extractall("data")

    settings = dict(os.environ, DATA="data", SMTP="log")
    log = LOG.open("w")
    server = subprocess.Popen([os.environ["PROGRAM"]], env=settings, stdout=log, stderr=log)
    try:
        upgrade()
    finally:
        server.terminate()
        server.wait()
