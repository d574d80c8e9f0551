#!/usr/bin/env python3
"""Tries the built server, on its real cores, with the largest order and with forty orders at once."""
import http.client
import json
import os
import re
import subprocess
import time
from concurrent.futures import ThreadPoolExecutor
from pathlib import Path

PORT = int(os.environ["PORT"])
PASSWORD = "a-long-test-password"
LOG = Path("server.log")


class Person:
    cookie = ""

    def post(self, export, **arguments):
        connection = http.client.HTTPConnection("127.0.0.1", PORT, timeout=30)
        headers = {"content-type": "application/json", "cookie": self.cookie}
        connection.request("POST", f"/_calls/{export}", json.dumps(arguments), headers)
        reply = connection.getresponse()
        self.cookie = reply.getheader("set-cookie", self.cookie).split(";")[0]
        return reply.status, json.loads(reply.read() or "null")

    def call(self, export, **arguments):
        status, result = self.post(export, **arguments)
        assert status == 200, (export, status, result)
        return result


def eventually(attempt):
    for _ in range(600):
        try:
            return attempt()
        except (ConnectionError, IndexError):
            time.sleep(0.1)
    raise TimeoutError(LOG.read_text())


def mailed_codes():
    return re.findall(r"mail: +([\w-]+)\n", LOG.read_text())


def join(name):
    person, earlier = Person(), len(mailed_codes())
    details = dict(name=name, email=f"{name}@example.com", password=PASSWORD)
    person.call("account/join", **details, code=None)
    code = eventually(lambda: mailed_codes()[earlier])
    person.call("account/join", **details, code=code)
    return person


def line_for(listed, quantity):
    terms = {field: listed["product"][field] for field in ("name", "picture", "price")}
    return dict(terms, product_id=listed["id"], quantity=quantity)


def place(customer, lines):
    address = dict(street="ọ" * 200, area="ẹ" * 60, phone="0803 123 4567")
    return customer.post("checkout/place", basket=lines, address=address)


def rush():
    manager = Person()
    eventually(lambda: manager.call("account/sign_in", email="mo@example.com", password=PASSWORD))
    for _ in range(50):
        manager.call("products/add", product=dict(name="ṣ" * 80, price=1))

    # A new customer's limit is ₦15,000, and the largest order here is 50 lines of ₦99.
    ada = join("ada")
    largest = [line_for(listed, 99) for listed in ada.call("products/on_sale")]
    with ThreadPoolExecutor(40) as pool:
        replies = list(pool.map(lambda _: place(ada, largest), range(40)))

    assert sorted(status for status, _ in replies) == [200] * 3 + [400] * 37, replies
    assert ada.call("customers/my_allowance")["unpaid"] == 3 * 4_950


if __name__ == "__main__":
    settings = dict(os.environ, ADMIN_EMAIL="mo@example.com", ADMIN_PASSWORD=PASSWORD, SMTP="log")
    log = LOG.open("w")
    server = subprocess.Popen([os.environ["PROGRAM"]], env=settings, stdout=log, stderr=log)
    try:
        rush()
    finally:
        server.terminate()
        server.wait()
