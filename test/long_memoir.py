#!/usr/bin/env python3
"""Removes a relative from a memoir of very long memories, on the built server."""
from support.built_server import LONGEST_TEXT, details, grandmother, relative_of, running

with running():
    rose, memoir_id = grandmother("rose")
    sam, sam_id = relative_of(rose, "sam")
    for _ in range(400):
        rose.send("memories/write", question_id=None, details=details("Long", LONGEST_TEXT, [sam_id]))

    rose.call("family/remove", person_id=sam_id)
    sam.call("books/read", 404, memoir_id=memoir_id)
