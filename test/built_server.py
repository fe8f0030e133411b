"""Starts the built server for the scripts beside this, and calls its exports."""
import contextlib
import json
import os
import re
import subprocess
import time
import uuid
from pathlib import Path
from urllib.request import HTTPCookieProcessor, ProxyHandler, Request, build_opener

ORIGIN, PASSWORD = os.environ["URL"], "a-long-password"


@contextlib.contextmanager
def server(folder):
    """Keeps the data and the log in `folder`, and yields a client for lead@example.com."""
    settings = {"DATA": f"{folder}/data", "SMTP": "log",
                "ADMIN_EMAIL": "lead@example.com", "ADMIN_PASSWORD": PASSWORD}
    with open(f"{folder}/log", "a") as log:
        process = subprocess.Popen([os.environ["PROGRAM"]], env=os.environ | settings,
                                   stdout=log, stderr=log)
    try:
        wait_for(lambda: build_opener(ProxyHandler({})).open(f"{ORIGIN}/healthz"))
        call = client()
        call("account/sign_in", email="lead@example.com", password=PASSWORD)
        yield call
    finally:
        process.kill()
        process.wait()


def joined(folder, name):
    """Makes an account, by an invitation if joining is closed."""
    call, email = client(), f"{name}@example.com"
    if "anyone_may_join = true" in (Path(__file__).parent / "../share/joining.stet").read_text():
        call("account/join", name=name, email=email, password=PASSWORD)
        call("account/join", name=name, email=email, password=PASSWORD,
             code=mailed_code(folder, email))
    else:
        admin = client()
        admin("account/sign_in", email="lead@example.com", password=PASSWORD)
        admin("people/invite", name=name, email=email, role="member")
        call("reset/set_password", code=mailed_code(folder, email), password=PASSWORD)
        call("account/sign_in", email=email, password=PASSWORD)
    return call


def mailed_code(folder, email):
    """The server logs each mail, which starts with a code, or with a link that ends in one."""
    mail = rf'to "{email}".*\n.*mail: +"?(?:\S*#)?([^\s"]+)'
    return wait_for(lambda: re.search(mail, Path(folder, "log").read_text()))[1]


def client():
    """Returns a function that calls an export, and keeps its own session."""
    opener = build_opener(ProxyHandler({}), HTTPCookieProcessor())

    def call(export, **arguments):
        headers = {"content-type": "application/json", "origin": ORIGIN,
                   "idempotency-key": str(uuid.uuid4())}
        request = Request(f"{ORIGIN}/_calls/{export}", json.dumps(arguments).encode(), headers)
        return json.load(opener.open(request, timeout=30))

    return call


def wait_for(attempt):
    for _ in range(300):
        with contextlib.suppress(OSError):
            if found := attempt():
                return found
        time.sleep(0.1)
    raise TimeoutError
