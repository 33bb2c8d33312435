#!/usr/bin/env python3
"""Runs the built server with 40,000 volunteers and 500 keys, and checks its answers from outside.

With --largest, it uses the largest sizes that the server allows, and waits for a scheduled round.
"""
import http.client
import itertools
import json
import os
import random
import subprocess
import sys
import threading
import time
from collections import Counter
from concurrent.futures import ThreadPoolExecutor

LARGEST = "--largest" in sys.argv
VOLUNTEERS, KEYS, OPPONENTS = (100_000, 5_000, 10) if LARGEST else (40_000, 500, 2)
SIZES = (2_000, 40, 40) if LARGEST else (300, 12, 8)
HANDBACKS = 5_000 if LARGEST else 100
KINDS = ("phone", "language", "network")
STUDIO = "the-token-of-the-studio"
connections = threading.local()


def send(method, path, body=None, token=STUDIO):
    if not hasattr(connections, "open"):
        connections.open = http.client.HTTPConnection("127.0.0.1", int(os.environ["PORT"]), 60)
    headers = {"authorization": f"Bearer {token}", "content-type": "application/json"}
    connections.open.request(method, path, None if body is None else json.dumps(body), headers)
    reply = connections.open.getresponse()
    text = reply.read()
    return reply.status, json.loads(text) if text else None


def call(method, path, body=None, token=STUDIO):
    status, reply = send(method, path, body, token)
    assert status < 300, (method, path, status, reply)
    return reply


def timed(method, path, body=None):
    began = time.monotonic()
    reply = call(method, path, body)
    print(f"{method} {path}: {time.monotonic() - began:.2f} s", flush=True)
    return reply


def in_parallel(work, items):
    with ThreadPoolExecutor(16) as pool:
        return list(pool.map(work, items))


def start():
    settings = {**os.environ, "STUDIO_TOKENS": f"studio:{STUDIO}"}
    with open("server.log", "ab") as log:
        server = subprocess.Popen(
            [os.environ["PROGRAM"]], env=settings, stdout=subprocess.PIPE, stderr=log
        )
    assert server.stdout.readline(), "the server didn't start"
    vars(connections).clear()
    return server


def pairs_of(described):
    traits = [(kind, described[kind]) for kind in KINDS if kind in described]
    return set(itertools.combinations(traits, 2))


def draw_profiles(names):
    """The last few names of each kind are common, and most people play in the evening."""
    rng = random.Random(1)
    columns = [
        rng.choices(names[kind], [1 / rank for rank in range(size, 0, -1)], k=VOLUNTEERS)
        for kind, size in zip(KINDS, SIZES)
    ]
    for traits in zip(*columns):
        first = round(rng.gauss(20, 4))
        hours = [(first + later) % 24 for later in range(rng.randint(1, 4))]
        yield {**dict(zip(KINDS, traits)), "hours": hours}


def check_seats():
    testers = timed("GET", "/testers")["testers"]
    assert len(testers) == KEYS
    online = [sum(hour in it["profile"]["hours"] for it in testers) for hour in range(24)]
    assert all(any(online[hour] > OPPONENTS for hour in it["profile"]["hours"]) for it in testers)
    return testers


def check_coverage(wanted, tested):
    report = timed("GET", "/coverage")
    assert (report["pairs"], report["tested"]) == (len(wanted), len(tested))
    assert len(report["uncovered"]) == len(wanted - tested)
    assert set().union(*map(pairs_of, report["uncovered"])) == wanted - tested
    return report["uncovered"]


def check_requests(refused=()):
    """Runs a round, checks that it asked all that it should and no more, and returns their ids."""
    most = min(timed("POST", "/rounds")["shortfall"], HANDBACKS)
    testers = check_seats()
    online = Counter(hour for it in testers for hour in it["profile"]["hours"])
    chosen = []
    for it in sorted(testers, key=lambda it: "hand_back_by" not in it):
        hours = it["profile"]["hours"]
        is_needed = any(online[hour] - 1 <= OPPONENTS for hour in hours)
        if it["is_finished"] and it["id"] not in refused and not is_needed and len(chosen) < most:
            chosen.append(it["id"])
            online.subtract(hours)
    assert chosen == [it["id"] for it in testers if "hand_back_by" in it]
    return chosen


def wait_for_scheduled_round():
    deadline = time.monotonic() + 330
    while call("GET", "/testers")["open_invitations"] == 0:
        assert time.monotonic() < deadline, "no scheduled round has invited anyone"
        time.sleep(5)


def main():
    width = 80 if LARGEST else 20
    names = {
        kind: [f"{kind} {number}".rjust(width, "x") for number in range(size)]
        for kind, size in zip(KINDS, SIZES)
    }
    wanted = {
        ((first, a), (second, b))
        for first, second in itertools.combinations(KINDS, 2)
        for a in names[first]
        for b in names[second]
    }

    def enroll(numbered):
        contact = f"volunteer{numbered[0]}@example.com"
        reply = call("POST", "/volunteers", {"contact": contact, "profile": numbered[1]})
        return reply["id"], reply["token"]

    def play(tester):
        call("POST", "/me/key", token=tokens[tester["id"]])
        call("POST", "/me/reports", {"build": 1, "outcome": "played"}, tokens[tester["id"]])

    def fail_to_play(tester):
        call("POST", "/me/reports", {"build": 3, "outcome": "could_not_play"}, tokens[tester["id"]])

    def finish(tester):
        call("POST", "/me/key", token=tokens[tester["id"]])
        call("POST", "/me/reports", {"build": 3, "outcome": "played"}, tokens[tester["id"]])

    def play_mistake(tester):
        call("POST", "/me/reports", {"build": 200, "outcome": "played"}, tokens[tester["id"]])

    def answer(method, ids):
        in_parallel(lambda id: call(method, "/me/handback", token=tokens[id]), ids)

    def decline(invitee):
        call("DELETE", "/me/key", token=tokens[invitee["id"]])

    server = start()
    try:
        timed("PUT", "/catalog", {f"{kind}s": names[kind] for kind in KINDS})
        call("PATCH", "/policy", {"key_limit": KEYS, "opponents": OPPONENTS})
        tokens = dict(in_parallel(enroll, enumerate(draw_profiles(names))))
        call("POST", "/builds", {"number": 1})
        timed("POST", "/rounds")
        testers = check_seats()
        check_coverage(wanted, set())

        players, decliners = testers[::2], testers[1::2]
        call("PATCH", "/policy", {"is_paused": True})  # so that no scheduled round comes in between
        in_parallel(play, players)
        in_parallel(decline, decliners)
        tested = set().union(*(pairs_of(it["profile"]) for it in players))
        assert len(tested) > 2 * len(players), "each player should add about two pairs or more"
        check_coverage(wanted, tested)

        changed = names["phone"][::2]
        timed("POST", "/builds", {"number": 2, "changes": {"phones": changed}})
        call("PATCH", "/policy", {"is_paused": False})
        if LARGEST:
            wait_for_scheduled_round()
        else:
            timed("POST", "/rounds")

        server.kill()
        server.wait()
        server = start()
        with_keys = {it["id"] for it in check_seats() if it["status"] == "testing"}
        assert with_keys == {it["id"] for it in players}
        stale = {("phone", name) for name in changed}
        check_coverage(wanted, {pair for pair in tested if pair[0] not in stale})

        # Nobody can play the next build, and the other seats are freed for second opinions.
        call("PATCH", "/policy", {"is_paused": True})
        call("POST", "/builds", {"number": 3})
        in_parallel(fail_to_play, players)
        in_parallel(decline, [it for it in check_seats() if it["status"] == "invited"])
        call("PATCH", "/policy", {"is_paused": False})
        timed("POST", "/rounds")
        assert {it["id"] for it in check_seats() if it["status"] == "testing"} == with_keys
        failing = Counter(pair for it in players for pair in pairs_of(it["profile"]))
        for gap in check_coverage(wanted, set()):
            assert gap["failing"] == failing[pairs_of(gap).pop()]

        # Everyone finishes, so coverage stalls until some of them hand back.
        call("PATCH", "/policy", {"is_paused": True, "handback_limit": HANDBACKS})
        in_parallel(finish, check_seats())
        call("PATCH", "/policy", {"is_paused": False})
        asked = check_requests()
        assert len(asked) > HANDBACKS // 4, "many should be asked, or this tests little"
        agreeing, refusing = asked[::2], asked[1::2]
        answer("DELETE", refusing)
        answer("POST", agreeing)
        assert set(check_requests(set(refusing))).isdisjoint(asked)
        seated = {it["id"] for it in check_seats()}
        assert seated.issuperset(refusing) and seated.isdisjoint(agreeing)

        # Everyone plays a build that's then recalled. So is the one before it.
        call("PATCH", "/policy", {"is_paused": True})
        in_parallel(finish, check_seats())
        coverage = call("GET", "/coverage")
        call("POST", "/builds", {"number": 200})
        in_parallel(play_mistake, check_seats())
        timed("DELETE", "/builds/200")
        assert call("GET", "/coverage") == coverage
        timed("DELETE", "/builds/3")
        check_coverage(wanted, {pair for pair in tested if pair[0] not in stale})
        assert {it["id"] for it in check_seats()} == seated

        # No build is left, so the next one puts off every key's deadline.
        timed("DELETE", "/builds/2")
        timed("DELETE", "/builds/1")
        latest = max(it["until"] for it in check_seats())
        timed("POST", "/builds", {"number": 1})
        (renewed,) = {it["until"] for it in check_seats()}
        assert renewed > latest

        server.terminate()
        assert server.wait(30) == 0
    finally:
        server.kill()


if __name__ == "__main__":
    main()
