"""Starts the built server and calls it, for the scripts in this folder. It has no #! line, so it
isn't run as one. Each script works out its own expected answers."""
import contextlib, json, os, pathlib, re, subprocess, time, urllib.error, urllib.request
from decimal import Decimal

URL, ADMIN_EMAIL, PASSWORD = os.environ["URL"], "admin@example.com", "a-long-password"
LOG = pathlib.Path("server.log")


class Client:
    """One person's browser, which keeps their session. Fractions come back as Decimals."""

    def __init__(self):
        self.opener = urllib.request.build_opener(urllib.request.HTTPCookieProcessor())

    def call(self, path, **arguments):
        body = json.dumps(arguments, default=float).encode()
        headers = {"content-type": "application/json"}
        request = urllib.request.Request(f"{URL}/_calls/{path}", body, headers)
        try:
            return json.load(self.opener.open(request, timeout=30), parse_float=Decimal)
        except urllib.error.HTTPError as refusal:
            raise SystemExit(f"{path}: {refusal.read().decode()}")


def signed_in(email):
    client = Client()
    client.call("account/sign_in", email=email, password=PASSWORD)
    return client


def download(path):
    return urllib.request.urlopen(f"{URL}{path}", timeout=30).read()


def wait_for_log(pattern):
    for _ in range(600):
        if found := re.search(pattern, LOG.read_text(errors="replace")):
            return found
        time.sleep(0.05)
    raise SystemExit(f"the server never logged {pattern}")


@contextlib.contextmanager
def running():
    """Runs the server, which prints its mail in the log, and gives its admin, signed in."""
    settings = dict(DATA="data", SMTP="log", ADMIN_EMAIL=ADMIN_EMAIL, ADMIN_PASSWORD=PASSWORD)
    with LOG.open("w") as log:
        server = subprocess.Popen(
            os.environ["PROGRAM"], env=os.environ | settings, stdout=log, stderr=log
        )
    try:
        wait_for_log(r"ready \d+")
        yield signed_in(ADMIN_EMAIL)
    finally:
        server.terminate()
        server.wait()
