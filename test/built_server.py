"""What the scripts share: starting the built server, and calling it. This isn't a test itself."""
import contextlib
import http.client
import json
import os
import pathlib
import subprocess
import tarfile
import time
import uuid

ADMIN = {"email": "admin@example.com", "password": "a-long-enough-password"}


class Client:
    def __init__(self):
        self.connection = http.client.HTTPConnection("127.0.0.1", int(os.environ["PORT"]), timeout=30)
        self.headers = {"content-type": "application/json", "origin": os.environ["URL"].rstrip("/")}

    def call(self, export, **arguments):
        headers = {**self.headers, "idempotency-key": uuid.uuid4().hex}
        self.connection.request("POST", f"/_calls/{export}", json.dumps(arguments), headers)
        reply = self.connection.getresponse()
        body = reply.read()
        assert reply.status < 300, (export, reply.status, body)
        if cookie := reply.getheader("set-cookie"):
            self.headers["cookie"] = cookie.split(";")[0]
        return json.loads(body or "null")

    def timed(self, export, **arguments):
        start = time.monotonic()
        result = self.call(export, **arguments)
        print(f"{export}: {(time.monotonic() - start) * 1000:.0f} ms")
        return result


def sign_in(account):
    for _ in range(300):
        try:
            client = Client()
            client.call("account/sign_in", **account)
            return client
        except ConnectionError:
            time.sleep(0.1)
    raise SystemExit("the server didn't start")


@contextlib.contextmanager
def serving(admin=ADMIN):
    """Runs the built server on the folder data/, and gives its admin's client."""
    settings = {"ADMIN_EMAIL": admin["email"], "ADMIN_PASSWORD": admin["password"]}
    with open("server.log", "w") as log:
        server = subprocess.Popen([os.environ["PROGRAM"]], env={**os.environ, **settings}, stderr=log)
        try:
            yield sign_in(admin)
        finally:
            server.terminate()
            server.wait()


def unpack_older_book(script):
    """Fills data/ from the archive that has this script's name.

    The older_book_* scripts are a series. Each one's number is that of the last file in saved/ when
    its book was written.
    """
    with tarfile.open(pathlib.Path(script).with_suffix(".tar.gz")) as archive:
        archive.extractall("data")


def hand_over(client, work, contact_id):
    change = {"was": work["details"], "now": {**work["details"], "contact_id": contact_id}}
    client.timed("works/correct", id=work["id"], change=change)


def ask_by_phone(client, file):
    """Asks the contact whose file this is about all of their works."""
    contact, work_ids = file["contact"], [work["id"] for work in file["works"]]
    seen = contact["reach"]["by_phone"]
    client.call("chasing/log_request", contact_id=contact["id"], work_ids=work_ids, channel="phone", seen=seen, note="")
