#!/usr/bin/env python3
"""Corrects the first of 2,000 memories, each of which is a month after the one before."""
import calendar

from support.built_server import MAX_MEMORIES, details, grandmother, running, write_chain


def dates_from(month):
    counted = (divmod(month - 1 + number, 12) for number in range(MAX_MEMORIES))
    return [(1850 + years, calendar.month_name[months + 1].lower()) for years, months in counted]


def dates_in_book(author):
    return [(own["page"]["year"], own["page"]["part"]) for own in author.call("books/mine")["pages"]]


with running():
    rose, _ = grandmother("rose")
    first = {**details("0", "It was a long time ago.", []), "when": {"in_year": 1850}, "part": "january"}
    first_id = write_chain(rose, first, {"unit": "months"}, step=1)
    assert dates_in_book(rose) == dates_from(1) and dates_from(1)[-1] == (2016, "august")

    assert len(rose.call("memories/open", id=first_id)["followers"]) == MAX_MEMORIES - 1
    rose.call("memories/correct", id=first_id, change={"was": first, "now": {**first, "part": "march"}})
    assert dates_in_book(rose) == dates_from(3) and dates_from(3)[-1] == (2016, "october")
