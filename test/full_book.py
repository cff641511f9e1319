#!/usr/bin/env python3
"""Fills the built server with a large office's book, and reads back each screen's query."""
import datetime
import time

from built_server import ask_by_phone, hand_over, serving

NOTICES = 2_000
CONTACTS = 400


def fill(client):
    """Gives each notice two works, of which one is past its date and the other has years to run."""
    today = datetime.date.today()
    contact = {"name": "Morag", "organization": "Harbour", "phone": "01632 960 001", "hints": ""}
    contact_ids = [client.call("contacts/add", entered=contact) for _ in range(CONTACTS)]
    for number in range(NOTICES):
        details = {
            "number": f"{number}(T)",
            "issued_on": str(today),
            "place": f"Sound {number}",
            "subject": "Works.",
            "charts": "",
            "wording": "w" * 5_000,
        }
        notice_id = client.call("notices/add", details=details)
        work = {"title": "Dredging", "kind": "dredging", "contact_id": contact_ids[number % CONTACTS]}
        for days in (-30, 900):
            expected = str(today + datetime.timedelta(days))
            client.call("works/add", notice_id=notice_id, entered=work, expected=expected)
    return notice_id


def read_back(client, notice_id):
    # This handover leaves everyone's missed dates as they were.
    late_work = client.call("notices/file", id=notice_id)["notice"]["works"][0]
    hand_over(client, late_work, client.call("contacts/list")[0]["id"])
    outgoing = client.timed("contacts/file", id=late_work["details"]["contact_id"])
    assert outgoing["dates_missed"] == NOTICES // CONTACTS
    assert len(outgoing["works"]) == 2 * NOTICES // CONTACTS - 1

    assert client.timed("chasing/totals")["past_their_date"] == NOTICES
    assert client.timed("chasing/round", pile="due", limit=20)["more"] == CONTACTS - 20
    assert client.timed("withdrawals/desk")["ready"] == []
    assert len(client.timed("notices/file", id=notice_id)["notice"]["works"]) == 2
    assert client.timed("register/list", shelf="in_force", query={"search": "dredg"})["total"] == NOTICES
    paces = [row["pace"] for row in client.timed("contacts/list")]
    assert paces == [{"missed": NOTICES // CONTACTS, "interval": 1}] * CONTACTS


def ask_about_everything(client):
    """Gives a contact's works a second, and leaves 30 requests unanswered on every work."""
    files = [client.call("contacts/file", id=row["id"]) for row in client.call("contacts/list")]
    second_id = files[1]["contact"]["id"]
    for work in files[0]["works"]:
        change = {"was": work["details"], "now": {**work["details"], "second_id": second_id}}
        client.call("works/correct", id=work["id"], change=change)
    for file in files * 30:
        ask_by_phone(client, file)

    log = client.timed("notices/file", id=files[2]["works"][0]["notice_id"])["log"]
    assert [line.get("destination") for line in log[:61]] == ["01632 960 001"] * 60 + [None]

    totals = client.timed("chasing/totals")
    assert totals["due"] + totals["awaiting_reply"] == 2 * NOTICES and totals["gone_quiet"] == 0
    assert client.timed("chasing/round", pile="gone_quiet", limit=20)["calls"] == []
    assert len(client.timed("contacts/file", id=second_id)["second_for"]) == len(files[0]["works"])
    check_is_cheap(client, "chasing/round", pile="awaiting_reply", limit=CONTACTS)
    check_is_cheap(client, "register/list", shelf="in_force", query={})


def check_is_cheap(client, export, **arguments):
    """An ordinary query takes about 10 ms, and this allows for a far slower machine."""
    start = time.monotonic()
    client.call(export, **arguments)
    seconds = time.monotonic() - start
    assert seconds < 2, f"{export} took {seconds:.1f} s, given {str(arguments)[:80]}"


def send_the_longest_texts(client):
    """Fills each text of the register's query with as much as a request holds."""
    numbers = range(70_000)
    texts = [
        "z" * 1_000_000,
        "ж" * 160_000,
        " ".join(f"w{number}" for number in numbers),
        ",".join(f"status:{number}" for number in numbers),
    ]
    for field in ("search", "filter", "sort"):
        for text in texts:
            check_is_cheap(client, "register/list", shelf="in_force", query={field: text})


with serving() as admin:
    read_back(admin, fill(admin))
    send_the_longest_texts(admin)
    ask_about_everything(admin)
