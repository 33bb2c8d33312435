#!/usr/bin/env python3
"""Runs the built server with 40,000 volunteers and 500 keys, and checks its answers from outside.

With --largest, it uses the largest sizes that the server allows, and waits for a scheduled round.
"""
import itertools
import random
import sys
import time
from collections import Counter
from concurrent.futures import ThreadPoolExecutor

from server import KINDS, call, check_coverage, enroll, pairs_of, running, timed

LARGEST = "--largest" in sys.argv
VOLUNTEERS, KEYS, OPPONENTS = (100_000, 5_000, 10) if LARGEST else (40_000, 500, 2)
SIZES = (2_000, 40, 40) if LARGEST else (300, 12, 8)
HANDBACKS = 5_000 if LARGEST else 100
NAMES = {
    kind: [f"{kind} {number}".rjust(80 if LARGEST else 20, "x") for number in range(size)]
    for kind, size in zip(KINDS, SIZES)
}
WANTED = {
    ((first, a), (second, b))
    for first, second in itertools.combinations(KINDS, 2)
    for a in NAMES[first]
    for b in NAMES[second]
}
tokens = {}  # by volunteer's id


def in_parallel(work, items):
    with ThreadPoolExecutor(16) as pool:
        return list(pool.map(work, items))


def draw_profiles():
    """The last few names of each kind are common, and most people play in the evening."""
    rng = random.Random(1)
    columns = [
        rng.choices(NAMES[kind], [1 / rank for rank in range(size, 0, -1)], k=VOLUNTEERS)
        for kind, size in zip(KINDS, SIZES)
    ]
    for traits in zip(*columns):
        first = round(rng.gauss(20, 4))
        hours = [(first + later) % 24 for later in range(rng.randint(1, 4))]
        yield {**dict(zip(KINDS, traits)), "hours": hours}


def check_seats():
    testers = timed("GET", "/testers")["testers"]
    assert len(testers) == KEYS
    online = [sum(hour in it["profile"]["hours"] for it in testers) for hour in range(24)]
    assert all(any(online[hour] > OPPONENTS for hour in it["profile"]["hours"]) for it in testers)
    return testers


def check_requests(refused=()):
    """Runs a round, checks that it asked all that it should and no more, and returns their ids."""
    most = min(timed("POST", "/rounds")["shortfall"], HANDBACKS)
    testers = check_seats()
    online = Counter(hour for it in testers for hour in it["profile"]["hours"])
    chosen = []
    for it in sorted(testers, key=lambda it: "hand_back_by" not in it):
        hours = it["profile"]["hours"]
        is_needed = any(online[hour] - 1 <= OPPONENTS for hour in hours)
        if it["is_finished"] and it["id"] not in refused and not is_needed and len(chosen) < most:
            chosen.append(it["id"])
            online.subtract(hours)
    assert chosen == [it["id"] for it in testers if "hand_back_by" in it]
    return chosen


def wait_for_scheduled_round():
    deadline = time.monotonic() + 330
    while call("GET", "/testers")["open_invitations"] == 0:
        assert time.monotonic() < deadline, "no scheduled round has invited anyone"
        time.sleep(5)


def ids_of(testers):
    return {it["id"] for it in testers}


def call_as_each(ids, method, path, body=None):
    in_parallel(lambda id: call(method, path, body, tokens[id]), ids)


def report(ids, build, outcome="played"):
    call_as_each(ids, "POST", "/me/reports", {"build": build, "outcome": outcome})


def accept_and_play(ids, build):
    call_as_each(ids, "POST", "/me/key")
    report(ids, build)


def set_paused(is_paused):
    """A pause keeps scheduled rounds from inviting anyone in the middle of a step."""
    call("PATCH", "/policy", {"is_paused": is_paused})


def check_key_holders(players):
    assert ids_of(it for it in check_seats() if it["status"] == "testing") == ids_of(players)


def enroll_everyone():
    timed("PUT", "/catalog", {f"{kind}s": NAMES[kind] for kind in KINDS})
    call("PATCH", "/policy", {"key_limit": KEYS, "opponents": OPPONENTS})
    people = [(f"volunteer{number}@example.com", it) for number, it in enumerate(draw_profiles())]
    for reply in in_parallel(lambda person: enroll(*person), people):
        tokens[reply["id"]] = reply["token"]


def play_first_build():
    """Half of those invited play, and half decline. Returns the players and the pairs tested."""
    call("POST", "/builds", {"number": 1})
    timed("POST", "/rounds")
    testers = check_seats()
    check_coverage(WANTED, set())

    players, decliners = testers[::2], testers[1::2]
    set_paused(True)
    accept_and_play(ids_of(players), 1)
    call_as_each(ids_of(decliners), "DELETE", "/me/key")
    tested = set().union(*(pairs_of(it["profile"]) for it in players))
    assert len(tested) > 2 * len(players), "each player should add about two pairs or more"
    check_coverage(WANTED, tested)
    return players, tested


def change_half_the_phones(tested):
    """Publishes build 2, and fills the seats again. Returns the pairs that are still tested."""
    changed = NAMES["phone"][::2]
    timed("POST", "/builds", {"number": 2, "changes": {"phones": changed}})
    set_paused(False)
    if LARGEST:
        wait_for_scheduled_round()
    else:
        timed("POST", "/rounds")
    stale = {("phone", name) for name in changed}
    return {pair for pair in tested if pair[0] not in stale}


def fail_third_build(players):
    """Nobody can play build 3, and the other seats are freed for second opinions."""
    set_paused(True)
    call("POST", "/builds", {"number": 3})
    report(ids_of(players), 3, "could_not_play")
    invited = ids_of(it for it in check_seats() if it["status"] == "invited")
    call_as_each(invited, "DELETE", "/me/key")
    set_paused(False)
    timed("POST", "/rounds")
    check_key_holders(players)
    failing = Counter(pair for it in players for pair in pairs_of(it["profile"]))
    for gap in check_coverage(WANTED, set()):
        assert gap["failing"] == failing[pairs_of(gap).pop()]


def ask_for_keys():
    """Everyone finishes, so coverage stalls until some hand back. Returns who then has a seat."""
    call("PATCH", "/policy", {"is_paused": True, "handback_limit": HANDBACKS})
    accept_and_play(ids_of(check_seats()), 3)
    set_paused(False)
    asked = check_requests()
    assert len(asked) > HANDBACKS // 4, "many should be asked, or this tests little"
    agreeing, refusing = asked[::2], asked[1::2]
    call_as_each(refusing, "DELETE", "/me/handback")
    call_as_each(agreeing, "POST", "/me/handback")
    assert set(check_requests(set(refusing))).isdisjoint(asked)
    seated = ids_of(check_seats())
    assert seated.issuperset(refusing) and seated.isdisjoint(agreeing)
    return seated


def recall_two_builds(seated, tested_at_build_2):
    """Everyone plays a build that's then recalled. So is build 3, which came before it."""
    set_paused(True)
    accept_and_play(ids_of(check_seats()), 3)
    coverage = call("GET", "/coverage")
    call("POST", "/builds", {"number": 200})
    report(ids_of(check_seats()), 200)
    timed("DELETE", "/builds/200")
    assert call("GET", "/coverage") == coverage
    timed("DELETE", "/builds/3")
    check_coverage(WANTED, tested_at_build_2)
    assert ids_of(check_seats()) == seated


def recall_the_rest():
    """No build is left, so the next one puts off every key's deadline."""
    timed("DELETE", "/builds/2")
    timed("DELETE", "/builds/1")
    latest = max(it["until"] for it in check_seats())
    timed("POST", "/builds", {"number": 1})
    (renewed,) = {it["until"] for it in check_seats()}
    assert renewed > latest


def main():
    with running():
        enroll_everyone()
        players, tested = play_first_build()
        still_tested = change_half_the_phones(tested)

    # That server was killed, and this one has to carry on from its data.
    with running() as process:
        check_key_holders(players)
        check_coverage(WANTED, still_tested)
        fail_third_build(players)
        seated = ask_for_keys()
        recall_two_builds(seated, still_tested)
        recall_the_rest()
        process.terminate()
        assert process.wait(30) == 0


main()
