"""Helpers that run the built server for a script, and call it."""
import json
import os
import subprocess
import time
import urllib.error
import urllib.request

TOKEN = "the-admin-token-for-this-script"


def send(method, path, body=None, token=TOKEN):
    """Returns the status and the text. A body is written at its longest, indented and escaped."""
    data = None if body is None else json.dumps(body, ensure_ascii=True, indent=4).encode()
    headers = {"authorization": f"Bearer {token}", "content-type": "application/json"}
    request = urllib.request.Request(os.environ["URL"] + path, data, headers, method=method)
    started = time.monotonic()
    try:
        reply = urllib.request.urlopen(request, timeout=60)
    except urllib.error.HTTPError as refusal:
        reply = refusal
    text = reply.read()
    seconds = time.monotonic() - started
    if seconds > 0.1:
        print(f"{method} {path}: {reply.status}, {len(text)} bytes, {seconds:.2f} s")
    return reply.status, text


def call(method, path, body=None, status=200):
    got, text = send(method, path, body)
    assert got == status, (method, path, got, text[:300])
    return json.loads(text) if text else None


def wait_until_up():
    for _ in range(300):
        try:
            return urllib.request.urlopen(os.environ["URL"] + "/healthz", timeout=5)
        except OSError:
            time.sleep(0.1)
    raise SystemExit("the server didn't start")


def run(check):
    with open("server.log", "w") as log:
        environment = {**os.environ, "ADMIN_TOKEN": TOKEN}
        server = subprocess.Popen([os.environ["PROGRAM"]], env=environment, stdout=log, stderr=log)
    try:
        wait_until_up()
        check()
    finally:
        server.terminate()
        server.wait()
