"""What the scripts share. This has no #! line, so it isn't run as a test."""
import http.client
import json
import os
import re
import subprocess
import time
from contextlib import contextmanager
from pathlib import Path

PORT = int(os.environ["PORT"])
PASSWORD = "a-long-test-password"
LOG = Path("server.log")


@contextmanager
def server(**settings):
    """Runs the built server, which prints its mail in LOG."""
    with LOG.open("w") as log:
        environment = dict(os.environ, SMTP="log", **settings)
        process = subprocess.Popen([os.environ["PROGRAM"]], env=environment, stdout=log, stderr=log)
        try:
            yield
        finally:
            process.terminate()
            process.wait()


def new_shop():
    """Runs it on an empty shop, whose manager is Mo."""
    return server(ADMIN_EMAIL="mo@example.com", ADMIN_PASSWORD=PASSWORD)


class Person:
    cookie = ""

    def post(self, export, **arguments):
        connection = http.client.HTTPConnection("127.0.0.1", PORT, timeout=30)
        headers = {"content-type": "application/json", "cookie": self.cookie}
        connection.request("POST", f"/_calls/{export}", json.dumps(arguments), headers)
        reply = connection.getresponse()
        self.cookie = reply.getheader("set-cookie", self.cookie).split(";")[0]
        return reply.status, json.loads(reply.read() or "null")

    def call(self, export, **arguments):
        status, result = self.post(export, **arguments)
        assert status == 200, (export, status, result)
        return result


def eventually(attempt):
    for _ in range(600):
        try:
            return attempt()
        except (ConnectionError, IndexError):
            time.sleep(0.1)
    raise TimeoutError(LOG.read_text())


def signed_in(name):
    """This waits for a server that's still starting."""
    person, email = Person(), f"{name}@example.com"
    eventually(lambda: person.call("account/sign_in", email=email, password=PASSWORD))
    return person


def mailed_codes():
    return re.findall(r"mail: +([\w-]+)\n", LOG.read_text())


def join(name):
    person, earlier = Person(), len(mailed_codes())
    details = dict(name=name, email=f"{name}@example.com", password=PASSWORD)
    person.call("account/join", **details, code=None)
    code = eventually(lambda: mailed_codes()[earlier])
    person.call("account/join", **details, code=code)
    return person


def line_for(listed, quantity):
    terms = {field: listed["product"][field] for field in ("name", "picture", "price")}
    return dict(terms, product_id=listed["id"], quantity=quantity)


def place(customer, lines):
    address = dict(street="ọ" * 200, area="ẹ" * 60, phone="0803 123 4567")
    return customer.post("checkout/place", basket=lines, address=address)
