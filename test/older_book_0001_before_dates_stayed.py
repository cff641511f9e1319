#!/usr/bin/env python3
"""Opens a book that was saved before a handover left dates behind, and hands its work over again.

The build with the types in saved/0001 wrote it. It has one work, which was entered for Morag with a
date in 2020, put back twice to dates in 2999, and handed to Iain. It showed Iain with both missed
dates.
"""
from built_server import hand_over, serving, unpack_older_book


def missed_dates(client):
    """Gives each contact's count for their interval, and then for their all-time record."""
    files = [client.call("contacts/file", id=row["id"]) for row in client.call("contacts/list")]
    return {it["contact"]["name"]: (it["contact"]["pace"]["missed"], it["dates_missed"]) for it in files}


unpack_older_book(__file__)
with serving() as admin:
    morag, iain = [row["id"] for row in admin.call("contacts/list")]
    [work] = admin.call("contacts/file", id=iain)["works"]
    assert missed_dates(admin) == {"Morag": (0, 0), "Iain": (2, 2)}

    hand_over(admin, work, morag)
    assert missed_dates(admin) == {"Morag": (0, 0), "Iain": (2, 2)}
    assert [line["event"] for line in admin.call("notices/file", id=work["notice_id"])["log"]] == [
        {"changed_hands": ["Iain", "Morag"]},
        {"handed_over": "Iain"},
        {"heard": {"new_date": "2999-03-20"}},
        {"heard": {"new_date": "2999-03-10"}},
        {"work_added": "2020-03-05"},
        "notice_entered",
    ]
