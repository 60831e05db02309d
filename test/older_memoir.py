#!/usr/bin/env python3
"""Starts the built server on a memoir that was saved before there were months or her own order.

Rose wrote "Our wedding" in 1963, "Meeting Tom" 0 years before it, "The flat" in 1963 and "School" 14
years before the wedding, all for Lena.
"""
import pathlib
import tarfile

from support.built_server import details, running, signed_in

with tarfile.open(pathlib.Path(__file__).parent / "older" / "memoir.tar.gz") as saved:
    saved.extractall("data")


def lenas_book():
    lena = signed_in("lena")
    memoir_id = lena.call("books/shelf")["books"][0]["memoir_id"]
    return lena.call("books/read", memoir_id=memoir_id)["pages"]


with running():
    assert [(it["title"], it["year"], it.get("part"), it.get("counted_from")) for it in lenas_book()] == [
        ("School", 1949, None, "14 years before “Our wedding”"),
        ("Our wedding", 1963, None, None),
        ("Meeting Tom", 1963, None, "the same year as “Our wedding”"),
        ("The flat", 1963, None, None),
    ]

    rose = signed_in("rose")
    _, wedding, tom, _ = (page["id"] for page in rose.call("books/mine")["pages"])
    rose.call("memories/swap", first=wedding, second=tom)
    lena_id = rose.call("family/mine")["members"][0]["id"]
    rose.call("memories/write", question_id=None, details={**details("New job", ".", [lena_id]), "when": {"in_year": 1963}})
    rose.connection.close()

with running():
    assert [page["title"] for page in lenas_book()] == ["School", "Meeting Tom", "Our wedding", "The flat", "New job"]
