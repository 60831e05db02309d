#!/usr/bin/env python3
"""Fills one memoir to its limits on the built server, which prints its mail to a log.

Each memory is dated from the one before, which is the costliest timeline to correct.
"""
import http.client
import json
import os
import re
import subprocess
import time

MAX_MEMORIES = 2_000
LONGEST_TEXT = "🌹" * 50_000
USUAL_TEXT = "It was a long time ago.\n" * 100


class Person:
    def __init__(self):
        self.connection = http.client.HTTPConnection("127.0.0.1", int(os.environ["PORT"]))
        self.cookie = ""

    def call(self, path, expected=200, **arguments):
        headers = {"content-type": "application/json", "origin": os.environ["URL"], "cookie": self.cookie}
        body = json.dumps(arguments, ensure_ascii=False).encode()
        self.connection.request("POST", f"/_calls/{path}", body, headers)
        reply = self.connection.getresponse()
        text = reply.read()
        assert reply.status == expected, (path, reply.status, text[:300])
        self.cookie = (reply.getheader("set-cookie") or self.cookie).split(";")[0]
        return json.loads(text)


def wait_for(attempt):
    deadline = time.monotonic() + 30
    while time.monotonic() < deadline:
        try:
            if result := attempt():
                return result
        except ConnectionError:
            pass
        time.sleep(0.1)
    raise TimeoutError("the server didn't get that far")


def mailed_codes():
    with open("server.log", encoding="utf-8") as log:
        return re.findall(r"mail: +(\w{4}-\w{4}-\w{4})\n", log.read())


def join(name):
    person, earlier = Person(), len(mailed_codes())
    account = {"name": name, "email": f"{name}@example.com", "password": "plum dumplings 1950"}
    person.call("account/join", **account, code=None)
    person.call("account/join", **account, code=wait_for(lambda: mailed_codes()[earlier:])[0])
    return person


def fill_and_correct():
    rose, lena = join("rose"), join("lena")
    rose.call("memoirs/start", birth_year=1942)
    memoir_id = rose.call("family/mine")["memoir_id"]
    lena.call("family/ask_to_join", memoir_id=memoir_id)
    lena_id = rose.call("family/mine")["asking"][0]["id"]
    rose.call("family/let_in", person_id=lena_id)

    first = {"title": "0", "text": LONGEST_TEXT, "when": {"in_year": 1960}, "readers": [lena_id]}
    first_id = last_id = rose.call("memories/write", question_id=None, details=first)
    for number in range(1, MAX_MEMORIES):
        when = {"relative": {"years": 0, "direction": "after", "anchor_id": last_id}}
        details = {**first, "title": str(number), "text": USUAL_TEXT, "when": when}
        last_id = rose.call("memories/write", question_id=None, details=details)
    assert "yours is full" in rose.call("memories/write", 400, question_id=None, details=first)["message"]

    assert len(rose.call("memories/open", id=first_id)["followers"]) == MAX_MEMORIES - 1
    rose.call("memories/correct", id=first_id, change={"was": first, "now": {**first, "when": {"in_year": 1958}}})

    pages = lena.call("books/read", memoir_id=memoir_id)["pages"]
    assert [(page["title"], page["year"]) for page in pages] == [(str(n), 1958) for n in range(MAX_MEMORIES)]
    assert pages[0]["text"] == LONGEST_TEXT and pages[-1]["text"] == USUAL_TEXT

    rose.call("family/remove", person_id=lena_id)
    lena.call("books/read", 404, memoir_id=memoir_id)


with open("server.log", "w") as log:
    server = subprocess.Popen([os.environ["PROGRAM"]], stdout=log, stderr=log, env={**os.environ, "SMTP": "log"})
try:
    wait_for(lambda: Person().connection.connect() is None)
    fill_and_correct()
finally:
    server.terminate()
    server.wait()
