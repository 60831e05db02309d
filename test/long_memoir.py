#!/usr/bin/env python3
"""Whatever the built server lets her save, she and her family can still use.

This fills a memoir until it's refused, in each of the costliest ways. It then restarts the server,
and makes each call whose work grows with the memoir.
"""
from support.built_server import LONGEST_TEXT, MAX_MEMORIES, details, grandmother, relative_of, running


def is_accepted(author, path, **arguments):
    status, reply = author.send(path, **arguments)
    assert status == 200 or (status == 400 and "is full" in reply["message"]), (path, status, reply)
    return status == 200


def by_writing(author, memory):
    count = 0
    while is_accepted(author, "memories/write", question_id=None, details=memory):
        count += 1
    return count


def by_lengthening(author, memory):
    for count in range(MAX_MEMORIES):
        short = {**memory, "text": "."}
        memory_id = author.call("memories/write", question_id=None, details=short)
        if not is_accepted(author, "memories/correct", id=memory_id, change={"was": short, "now": memory}):
            author.call("memories/delete", seen={"id": memory_id, "details": short})
            return count
    return MAX_MEMORIES


def check(name, fill, text):
    with running():
        author, memoir_id = grandmother(name)
        (sam, sam_id), (lena, lena_id) = (relative_of(author, f"{kin}-{name}") for kin in ["sam", "lena"])
        memory = details("🌹" * 120, text, [sam_id])
        count = fill(author, memory)

    for person in [author, sam, lena]:
        person.connection.close()

    with running():
        assert [page["text"] for page in sam.call("books/read", memoir_id=memoir_id)["pages"]] == [text] * count
        assert sam.call("books/shelf")["books"][0]["memory_count"] == count
        sam.call("questions/mine", memoir_id=memoir_id)
        assert len(author.call("memories/choices")["anchors"]) == count
        author.call("prompts/this_week")

        # She can still correct a date, change the readers, and make room.
        first_id = author.call("books/mine")["pages"][0]["id"]
        author.call("memories/correct", id=first_id, change={"was": memory, "now": {**memory, "when": {"in_year": 1950}}})
        missed = author.call("sharing/for_relative", person_id=lena_id)["missed"]
        author.call("sharing/catch_up", person_id=lena_id, missed=missed)
        author.call("family/remove", person_id=sam_id)
        sam.call("books/read", 404, memoir_id=memoir_id)
        assert lena.call("books/shelf")["books"][0]["memory_count"] == count
        author.call("memories/delete", seen=author.call("memories/open", id=first_id)["saved"])
        author.call("memories/write", question_id=None, details={**memory, "readers": []})

    return count


check("rose", by_writing, LONGEST_TEXT)
check("ida", by_lengthening, LONGEST_TEXT[1:])  # This leaves room to begin one more.
check("eve", by_writing, "\x01" * 50_000)  # Each of these takes six bytes in a reply.

# There's room for 2,500 words every week, for 38 years.
assert check("ada", by_writing, "words " * 2_500) == MAX_MEMORIES
