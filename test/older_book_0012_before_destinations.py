#!/usr/bin/env python3
"""Opens a book that was saved before requests kept where they went.

The build with the types in saved/0012 wrote it. Morag has Dredging, a phone number and an email
address, and has been asked about it once, by phone.
"""
from built_server import ask_by_phone, serving, unpack_older_book


def requests(client, notice_id):
    log = client.call("notices/file", id=notice_id)["log"]
    return [(line["contact"], line.get("destination")) for line in log if line["event"] == {"asked": "phone"}]


unpack_older_book(__file__)
with serving() as admin:
    [morag] = admin.call("contacts/list")
    [dredging] = admin.call("contacts/file", id=morag["id"])["works"]
    assert morag["phone"] == "01632 960001"
    assert requests(admin, dredging["notice_id"]) == [("Morag", None)]

    ask_by_phone(admin, admin.call("contacts/file", id=morag["id"]))
    assert requests(admin, dredging["notice_id"]) == [("Morag", "01632 960001"), ("Morag", None)]
