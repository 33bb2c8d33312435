"""What the scripts share: starting the built server, calling it, and checking its coverage."""
import contextlib
import http.client
import itertools
import json
import os
import subprocess
import threading
import time

KINDS = ("phone", "language", "network")
STUDIO = "the-token-of-the-studio"
connections = threading.local()


@contextlib.contextmanager
def running():
    """Starts the server on the data in this folder, and kills it at the end."""
    settings = {**os.environ, "STUDIO_TOKENS": f"studio:{STUDIO}"}
    with open("server.log", "ab") as log:
        process = subprocess.Popen(
            [os.environ["PROGRAM"]], env=settings, stdout=subprocess.PIPE, stderr=log
        )
    try:
        assert process.stdout.readline(), "the server didn't start"
        vars(connections).clear()
        yield process
    finally:
        process.kill()
        process.wait()


def send(method, path, body=None, token=STUDIO):
    if not hasattr(connections, "open"):
        connections.open = http.client.HTTPConnection("127.0.0.1", int(os.environ["PORT"]), 60)
    headers = {"authorization": f"Bearer {token}", "content-type": "application/json"}
    connections.open.request(method, path, None if body is None else json.dumps(body), headers)
    reply = connections.open.getresponse()
    text = reply.read()
    return reply.status, json.loads(text) if text else None


def call(method, path, body=None, token=STUDIO):
    status, reply = send(method, path, body, token)
    assert status < 300, (method, path, status, reply)
    return reply


def timed(method, path, body=None):
    began = time.monotonic()
    reply = call(method, path, body)
    print(f"{method} {path}: {time.monotonic() - began:.2f} s", flush=True)
    return reply


def profile(phone):
    return {"phone": phone, "language": "hi", "network": "jio", "hours": [20]}


def enroll(contact, described):
    """Returns the reply, which has their id and token."""
    return call("POST", "/volunteers", {"contact": contact, "profile": described})


def pairs_of(described):
    traits = [(kind, described[kind]) for kind in KINDS if kind in described]
    return set(itertools.combinations(traits, 2))


def check_coverage(wanted, tested):
    report = timed("GET", "/coverage")
    assert (report["pairs"], report["tested"]) == (len(wanted), len(tested))
    assert len(report["uncovered"]) == len(wanted - tested)
    assert set().union(*map(pairs_of, report["uncovered"])) == wanted - tested
    return report["uncovered"]
