#!/usr/bin/env python3
"""Opens a book that was saved before invitations kept their senders.

The build with the types in saved/0013 wrote it. Al is an admin, and has invited Zed.
"""
import os

from built_server import serving, unpack_older_book


def waiting(client):
    return [(it["name"], it.get("invited_by")) for it in client.call("people/list") if it["is_invited"]]


unpack_older_book(__file__)
os.environ["SMTP"] = "log"
with serving() as admin:
    assert waiting(admin) == [("Zed", None)]

    [al] = [it for it in admin.call("people/list") if it["name"] == "Al"]
    admin.call("people/set_disabled", id=al["id"], is_disabled=True)
    assert waiting(admin) == [("Zed", None)]

    admin.call("people/invite", name="Zed", email="zed@example.com", role="reader")
    assert waiting(admin) == [("Zed", "Admin")]
