#!/usr/bin/env python3
"""Fills one memoir to its limits on the built server.

Each memory is dated from the one before, which is the costliest timeline to correct.
"""
from support.built_server import LONGEST_TEXT, MAX_MEMORIES, details, grandmother, relative_of, running, write_chain

USUAL_TEXT = "It was a long time ago.\n" * 100

with running():
    rose, memoir_id = grandmother("rose")
    lena, lena_id = relative_of(rose, "lena")

    first = details("0", LONGEST_TEXT, [lena_id])
    first_id = write_chain(rose, first, {"text": USUAL_TEXT}, step=0)
    assert "yours is full" in rose.call("memories/write", 400, question_id=None, details=first)["message"]

    assert len(rose.call("memories/open", id=first_id)["followers"]) == MAX_MEMORIES - 1
    rose.call("memories/correct", id=first_id, change={"was": first, "now": {**first, "when": {"in_year": 1958}}})

    pages = lena.call("books/read", memoir_id=memoir_id)["pages"]
    assert [(page["title"], page["year"]) for page in pages] == [(str(n), 1958) for n in range(MAX_MEMORIES)]
    assert pages[0]["text"] == LONGEST_TEXT and pages[-1]["text"] == USUAL_TEXT

    assert lena.call("hints/mine", memoir_id=memoir_id)["decade"]["first_year"] == 1942

    rose.call("family/remove", person_id=lena_id)
    lena.call("books/read", 404, memoir_id=memoir_id)
