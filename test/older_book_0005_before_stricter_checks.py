#!/usr/bin/env python3
"""Opens a book that has what's now refused, and corrects and withdraws each of its notices.

The build with the types in saved/0005 wrote it. Its notices are 12(T)/27, the same in full-width
characters, and a lone direction mark. Every other text that can't be blank is that mark too, apart
from the first two notices' places and subjects. One admin confirmed each work finished on
0001-01-01, and then ADMIN corrected the first notice. Both are called "Admin".
"""
from built_server import ADMIN, serving, sign_in, unpack_older_book

MARK = "\u200e"


def card(client, notice_id):
    return client.call("notices/file", id=notice_id)["notice"]


def correct(client, export, id, was, **changes):
    client.call(export, id=id, change={"was": was, "now": {**was, **changes}})


unpack_older_book(__file__)
with serving({**ADMIN, "email": "third@example.com"}) as newcomer:
    corrector = sign_in(ADMIN)
    assert [it["name"] for it in newcomer.call("people/list")] == ["Admin", "Admin", "Admin 2"]

    ready = corrector.call("withdrawals/desk")["ready"]
    assert [it["details"]["number"] for it in ready] == ["12(T)/27", "１２（Ｔ）／２７", MARK]
    assert [it["works"][0]["finish"]["date"] for it in ready] == ["0001-01-01"] * 3
    assert [it["replaced"] for it in ready[0]["late_corrections"]] == [[{"field": "Place", "was": "Oban"}]]
    assert ready[0]["refusal"].startswith("You corrected") and not ready[1].get("refusal")

    contact_id = ready[0]["works"][0]["details"]["contact_id"]
    form = corrector.call("contacts/file", id=contact_id)["form"]
    correct(corrector, "contacts/correct", contact_id, form, name="Morag")

    for notice in ready:
        correct(corrector, "notices/correct", notice["id"], notice["details"], charts="1790")
        newcomer.call("withdrawals/withdraw", seen=card(newcomer, notice["id"])["version"])
        assert card(newcomer, notice["id"])["status"] == "withdrawn"
