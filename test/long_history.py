#!/usr/bin/env python3
"""Checks that the built server still answers after a year of builds that each name most phones."""
from server import call, check_coverage, enroll, pairs_of, profile, running, timed

BUILDS = 1_500
PHONES = [f"phone {number}".rjust(24, "x") for number in range(2_000)]


def main():
    with running():
        call("PUT", "/catalog", {"phones": PHONES, "languages": ["hi"], "networks": ["jio"]})
        for number in range(1, BUILDS + 1):
            call("POST", "/builds", {"number": number, "changes": {"phones": PHONES[200:]}})

        check_coverage(set().union(*(pairs_of(profile(phone)) for phone in PHONES)), set())
        tokens = [enroll(phone, profile(phone))["token"] for phone in PHONES[:3]]
        timed("POST", "/rounds")
        assert call("GET", "/testers")["open_invitations"] == 3

        # One tester has played them all, so their pairs stay tested until the last is recalled.
        call("POST", "/me/key", token=tokens[0])
        for number in range(1, BUILDS + 1):
            call("POST", "/me/reports", {"build": number, "outcome": "played"}, tokens[0])
        for number in range(BUILDS, 1, -1):
            call("DELETE", f"/builds/{number}")
        assert call("GET", "/coverage")["tested"] == 3
        call("DELETE", "/builds/1")
        assert call("GET", "/coverage")["tested"] == 0


main()
