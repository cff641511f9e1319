#!/usr/bin/env python3
"""Opens a book that was saved before unanswered requests were counted.

The build with the types in saved/0009 wrote it. Morag has Dredging, with no date, and a Buoy whose
date she missed. On 8 January 2027 both were asked about and then heard of. Dredging was asked about
again that day and twice on the 9th, and Buoy once on the 9th. It showed both with an interval of 8
days, and a check on the 17th.
"""
from built_server import serving, unpack_older_book

unpack_older_book(__file__)
with serving() as admin:
    [morag] = admin.call("contacts/list")
    file = admin.call("contacts/file", id=morag["id"])
    assert morag["pace"] == {"missed": 1, "interval": 8} and file["dates_missed"] == 1

    dredging, buoy = file["works"]
    assert dredging["silence"] == {"unanswered": 2, "first_asked": "2027-01-08"}
    assert dredging["next_check"] == "2027-01-11"
    assert buoy["silence"] == {"unanswered": 1, "first_asked": "2027-01-09"}
    assert buoy["next_check"] == "2027-01-13"
    assert not dredging.get("second") and file["second_for"] == []
