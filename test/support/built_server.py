"""Runs the built server, which prints its mail to a log, and calls it as the page would."""
import contextlib
import http.client
import json
import os
import re
import subprocess
import time

LONGEST_TEXT = "🌹" * 50_000
MAX_MEMORIES = 2_000
PASSWORD = "plum dumplings 1950"


class Person:
    def __init__(self):
        self.connection = http.client.HTTPConnection("127.0.0.1", int(os.environ["PORT"]))
        self.cookie = ""

    def send(self, path, **arguments):
        """Returns the reply's status and its value."""
        headers = {"content-type": "application/json", "origin": os.environ["URL"], "cookie": self.cookie}
        body = json.dumps(arguments, ensure_ascii=False).encode()
        self.connection.request("POST", f"/_calls/{path}", body, headers)
        reply = self.connection.getresponse()
        self.cookie = (reply.getheader("set-cookie") or self.cookie).split(";")[0]
        return reply.status, json.loads(reply.read())

    def call(self, path, expected=200, **arguments):
        status, value = self.send(path, **arguments)
        assert status == expected, (path, status, str(value)[:300])
        return value


def wait_for(attempt):
    deadline = time.monotonic() + 30
    while time.monotonic() < deadline:
        try:
            if result := attempt():
                return result
        except ConnectionError:
            pass
        time.sleep(0.02)
    raise TimeoutError("the server didn't get that far")


def mailed_codes():
    with open("server.log", encoding="utf-8") as log:
        return re.findall(r"mail: +(\w{4}-\w{4}-\w{4})\n", log.read())


def join(name, email=None):
    person, earlier = Person(), len(mailed_codes())
    account = {"name": name, "email": email or f"{name}@example.com", "password": PASSWORD}
    person.call("account/join", **account, code=None)
    person.call("account/join", **account, code=wait_for(lambda: mailed_codes()[earlier:])[0])
    return person


def signed_in(name):
    person = Person()
    person.call("account/sign_in", email=f"{name}@example.com", password=PASSWORD)
    return person


def grandmother(name):
    """Returns her, and her memoir's id."""
    author = join(name)
    author.call("memoirs/start", birth_year=1942)
    return author, author.call("family/mine")["memoir_id"]


def relative_of(author, name):
    """Returns someone whom she has let in, and their id."""
    relative = join(name)
    relative.call("family/ask_to_join", memoir_id=author.call("family/mine")["memoir_id"])
    relative_id = author.call("family/mine")["asking"][0]["id"]
    author.call("family/let_in", person_id=relative_id)
    return relative, relative_id


def details(title, text, readers):
    return {"title": title, "text": text, "when": {"in_year": 1960}, "readers": readers}


def counted_after(count, anchor_id):
    return {"relative": {"years": count, "direction": "after", "anchor_id": anchor_id}}


def write_chain(author, first, rest, step):
    """Fills her memoir with memories that are each `step` years or months after the one before.

    `first` has the first one's details, and `rest` what differs in the others. Returns the first one's id.
    """
    first_id = last_id = author.call("memories/write", question_id=None, details=first)
    for number in range(1, MAX_MEMORIES):
        following = {**first, **rest, "title": str(number), "when": counted_after(step, last_id)}
        last_id = author.call("memories/write", question_id=None, details=following)
    return first_id


@contextlib.contextmanager
def running():
    # play.sh starts beside these scripts, and is over in a second or two. On a busy machine it can
    # fail to remove Chromium's files, so let it finish before the first start.
    if not os.path.exists("server.log"):
        time.sleep(5)

    with open("server.log", "a") as log:
        server = subprocess.Popen([os.environ["PROGRAM"]], stdout=log, stderr=log, env={**os.environ, "SMTP": "log"})
    try:
        wait_for(lambda: Person().connection.connect() is None)
        yield
    finally:
        server.terminate()
        server.wait()
