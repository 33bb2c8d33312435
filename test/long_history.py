#!/usr/bin/env python3
"""Checks that the built server still answers after a year of builds that each name most phones."""
from full_size import call, check_coverage, pairs_of, start, timed

BUILDS = 1_500
PHONES = [f"phone {number}".rjust(24, "x") for number in range(2_000)]


def profile(phone):
    return {"phone": phone, "language": "hi", "network": "jio", "hours": [20]}


def main():
    server = start()
    try:
        call("PUT", "/catalog", {"phones": PHONES, "languages": ["hi"], "networks": ["jio"]})
        for number in range(1, BUILDS + 1):
            call("POST", "/builds", {"number": number, "changes": {"phones": PHONES[200:]}})

        check_coverage(set().union(*(pairs_of(profile(phone)) for phone in PHONES)), set())
        for phone in PHONES[:3]:
            call("POST", "/volunteers", {"contact": phone, "profile": profile(phone)})
        timed("POST", "/rounds")
        assert call("GET", "/testers")["open_invitations"] == 3
    finally:
        server.kill()


main()
