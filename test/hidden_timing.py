#!/usr/bin/env python3
"""Times a relative's calls in two families that differ only in what the storyteller keeps hidden."""
import time

from support.built_server import LONGEST_TEXT, details, grandmother, relative_of, running


def family(name, hidden_count):
    author, memoir_id = grandmother(name)
    relative, relative_id = relative_of(author, f"kin-{name}")
    author.call("memories/write", question_id=None, details=details("School", "We walked.", [relative_id]))
    for _ in range(hidden_count):
        author.call("memories/write", question_id=None, details=details("The affair", LONGEST_TEXT, []))
    return relative, memoir_id


def seconds_for(path, relative, memoir_id):
    arguments = {} if path == "books/shelf" else {"memoir_id": memoir_id}
    began = time.perf_counter()
    relative.call(path, **arguments)
    return time.perf_counter() - began


with running():
    families = [family("ida", 0), family("rose", 140)]
    for path in ["books/shelf", "books/read", "questions/mine", "hints/mine", "family/invitation"]:
        # A busy machine only ever adds time, so this takes turns and keeps the quickest of each.
        rounds = [[seconds_for(path, *each) for each in families] for _ in range(200)]
        plain, secretive = map(min, zip(*rounds))
        assert secretive < 3 * plain, f"{path} took {secretive * 1000:.2f} ms, and not {plain * 1000:.2f}"
