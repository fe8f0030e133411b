"""Starts the built server for the scripts beside this, and calls its exports."""
import contextlib
import json
import os
import re
import subprocess
import time
import uuid
from pathlib import Path
from urllib.request import HTTPCookieProcessor, ProxyHandler, Request, build_opener

ORIGIN, PASSWORD = os.environ["URL"], "a-long-password"


@contextlib.contextmanager
def server(folder):
    """Keeps the data and the log in `folder`, and yields a client for lead@example.com."""
    settings = {"DATA": f"{folder}/data", "SMTP": "log",
                "ADMIN_EMAIL": "lead@example.com", "ADMIN_PASSWORD": PASSWORD}
    with open(f"{folder}/log", "a") as log:
        process = subprocess.Popen([os.environ["PROGRAM"]], env=os.environ | settings,
                                   stdout=log, stderr=log)
    try:
        wait_for(lambda: build_opener(ProxyHandler({})).open(f"{ORIGIN}/healthz"))
        call = client()
        call("account/sign_in", email="lead@example.com", password=PASSWORD)
        yield call
    finally:
        process.kill()
        process.wait()


def joined(folder, name):
    """Makes an account, by the code that the server logs in place of a mail."""
    call, details = client(), {"name": name, "email": f"{name}@example.com", "password": PASSWORD}
    call("account/join", **details)
    mail = rf'to "{name}@example.com".*\n.*mail: +(\S+)'
    code = wait_for(lambda: re.search(mail, Path(folder, "log").read_text()))[1]
    call("account/join", code=code, **details)
    return call


def client():
    """Returns a function that calls an export, and keeps its own session."""
    opener = build_opener(ProxyHandler({}), HTTPCookieProcessor())

    def call(export, **arguments):
        headers = {"content-type": "application/json", "origin": ORIGIN,
                   "idempotency-key": str(uuid.uuid4())}
        request = Request(f"{ORIGIN}/_calls/{export}", json.dumps(arguments).encode(), headers)
        return json.load(opener.open(request, timeout=30))

    return call


def wait_for(attempt):
    for _ in range(300):
        with contextlib.suppress(OSError):
            if found := attempt():
                return found
        time.sleep(0.1)
    raise TimeoutError
