#!/usr/bin/env python3
"""Fills the built server's memory, and checks that it refuses a round once it refuses a report."""
import os

from server import call, enroll, profile, running, send

PHONES = [f"phone {number}".rjust(80, "x") for number in range(2_000)]


def main():
    os.environ["STET_MEMORY"] = "64M"
    with running():
        call("PUT", "/catalog", {"phones": PHONES, "languages": ["hi"], "networks": ["jio"]})
        call("PATCH", "/policy", {"key_limit": len(PHONES)})
        tokens = [enroll(phone, profile(phone))["token"] for phone in PHONES]
        call("POST", "/builds", {"number": 1})
        call("POST", "/rounds")
        for token in tokens:
            call("POST", "/me/key", token=token)

        # Each is its tester's first report, so it adds to what's saved.
        for number, token in enumerate(tokens, 2):
            send("POST", "/builds", {"number": number, "changes": {"phones": PHONES[:400]}})
            status, _ = send("POST", "/me/reports", {"build": 1, "outcome": "played"}, token)
            if status != 204:
                break

        assert status == 507, status
        assert send("POST", "/rounds")[0] == 507


main()
