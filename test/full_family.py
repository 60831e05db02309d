#!/usr/bin/env python3
"""On the built server, she manages 200 relatives with long names who all read a full memoir."""
from support.built_server import details, grandmother, join, running

MAX_RELATIVES = 200
MAX_MEMORIES = 2_000

with running():
    rose, memoir_id = grandmother("rose")
    relatives = {}
    for number in range(MAX_RELATIVES):
        email = f"kin{number}@example.com"
        relatives[email] = join("🌹" * 100, email)
        relatives[email].call("family/ask_to_join", memoir_id=memoir_id)
        relatives[email].connection.close()

    people = rose.call("family/mine")["asking"]
    for person in people:
        rose.call("family/let_in", person_id=person["id"])

    memory = details("The farm", "w" * 15_000, [person["id"] for person in people])
    for _ in range(MAX_MEMORIES):
        rose.call("memories/write", question_id=None, details=memory)

    leaver, leaver_id = relatives[people[0]["email"]], people[0]["id"]
    assert len(rose.call("books/mine")["pages"]) == MAX_MEMORIES
    assert len(rose.call("sharing/for_relative", person_id=leaver_id)["rows"]) == MAX_MEMORIES

    rose.call("family/remove", person_id=leaver_id)
    leaver.call("books/read", 404, memoir_id=memoir_id)

    rose.call("family/let_in", person_id=leaver_id)
    missed = rose.call("sharing/for_relative", person_id=leaver_id)["missed"]
    rose.call("sharing/catch_up", person_id=leaver_id, missed=missed)
    assert len(leaver.call("books/read", memoir_id=memoir_id)["pages"]) == MAX_MEMORIES
