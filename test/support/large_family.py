"""Whoever the built server lets her take into her family, she and they can still do everything.

This lets relatives in until it's refused, and gives them all a full memoir, in which each memory
answers a question. Each has as many more waiting as they may. Every name, address, title and question
is as long as it can be. It then restarts the server, and makes each call whose work grows with the family.
"""
import itertools

from .built_server import MAX_MEMORIES, counted_after, details, grandmother, join, running

MAX_WAITING = 10


def address(number):
    return f"{number:064}@" + ".".join(["a" * 63, "b" * 63, "c" * 57, "com"])


def fill_family(author, memoir_id, name):
    """Returns the relatives by id."""
    relatives = {}
    for number in itertools.count():
        assert number < 500, "the family has no limit"
        relative = join(name, address(number))
        relative.call("family/ask_to_join", memoir_id=memoir_id)
        relative_id = author.call("family/mine")["asking"][0]["id"]
        status, reply = author.send("family/let_in", person_id=relative_id)
        if status != 200:
            assert status == 400 and "is full" in reply["message"], (status, reply)
            return relatives
        relatives[relative_id] = relative


def ask_all(relatives, memoir_id, text):
    for relative in relatives.values():
        for _ in range(MAX_WAITING):
            relative.call("questions/ask", memoir_id=memoir_id, subject="food", text=text)


def sent_by(relative, memoir_id):
    return [sent["id"] for sent in relative.call("questions/mine", memoir_id=memoir_id)["sent"]]


def check(letter, text):
    with running():
        author, memoir_id = grandmother("rose")
        relatives = fill_family(author, memoir_id, letter * 100)
        assert len(relatives) == 200
        ask_all(relatives, memoir_id, letter * 500)
        question_ids = [it for relative in relatives.values() for it in sent_by(relative, memoir_id)]
        memory = details(letter * 120, text, sorted(relatives))
        first_id = author.call("memories/write", question_id=question_ids[0], details=memory)
        following = {**memory, "when": counted_after(1, first_id)}
        for question_id in question_ids[1:MAX_MEMORIES]:
            author.call("memories/write", question_id=question_id, details=following)
        ask_all(relatives, memoir_id, letter * 500)

    for person in [author, *relatives.values()]:
        person.connection.close()

    with running():
        (sam_id, sam), (lena_id, lena) = list(relatives.items())[:2]
        assert [page["text"] for page in sam.call("books/read", memoir_id=memoir_id)["pages"]] == [text] * MAX_MEMORIES
        assert sam.call("books/shelf")["books"][0]["memory_count"] == MAX_MEMORIES
        assert sam.call("hints/mine", memoir_id=memoir_id)["decade"]["first_year"] == 1942
        lena.call("questions/take_back", memoir_id=memoir_id, id=sent_by(lena, memoir_id)[0])
        assert len(author.call("memories/choices")["relatives"]) == len(relatives)
        assert len(author.call("family/mine")["members"]) == len(relatives)
        assert author.call("family/asking_count") == 1

        author.call("prompts/skip_invitation")
        for action in ["put_off", "decline"]:
            author.call(f"prompts/{action}", id=author.call("prompts/this_week")["prompt"]["question"]["id"])
        author.call("family/stop_questions", person_id=lena_id)
        author.call("family/allow_questions", person_id=lena_id)

        pages = author.call("books/mine")["pages"]
        assert [len(page["readers"]) for page in pages] == [len(relatives)] * MAX_MEMORIES
        author.call("memories/correct", id=first_id, change={"was": memory, "now": {**memory, "when": {"in_year": 1950}}})
        last_id = pages[-1]["id"]
        shared = author.call("memories/open", id=last_id)["saved"]["details"]
        private = author.call("memories/correct", id=last_id, change={"was": shared, "now": {**shared, "readers": []}})
        ticks = author.call("memories/open", id=last_id)["fresh_ticks"]
        assert [tick["unticks"] for tick in ticks] == [1] * len(relatives)
        author.call("memories/correct", id=last_id, change={"was": private, "now": {**shared, "ticks": ticks}})
        author.call("memories/swap", first=pages[1]["id"], second=pages[2]["id"])
        author.call("sharing/choose", id=first_id, person_id=sam_id, may_read=False)
        rows = author.call("sharing/for_relative", person_id=sam_id)["rows"]
        assert [row["id"] for row in rows[1:4]] == [pages[at]["id"] for at in [2, 1, 3]]
        assert [row["is_chosen"] for row in rows] == [False] + [True] * (MAX_MEMORIES - 1)

        author.call("family/remove", person_id=sam_id)
        sam.call("books/read", 404, memoir_id=memoir_id)
        author.call("family/let_in", person_id=sam_id)
        missed = author.call("sharing/for_relative", person_id=sam_id)["missed"]
        author.call("sharing/catch_up", person_id=sam_id, missed=missed)
        assert sam.call("books/shelf")["books"][0]["memory_count"] == MAX_MEMORIES

        author.call("memories/delete", seen=author.call("memories/open", id=first_id)["saved"])
        author.call("memories/write", question_id=None, details=memory)
