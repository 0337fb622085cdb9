#!/usr/bin/env python3
# Runs the built server with 100 members who each make a step at once.
from concurrent.futures import ThreadPoolExecutor

from client import Member, Server


def many_members(ann):
    # Each has a branch, and half want ?x to be one thing and half another.
    ann.ok("RULE fan all(?x) IF " + ", ".join(["is(?x)"] * 100))
    ann.ok("RULE is0 is(zero)")
    ann.ok("RULE is1 is(one)")
    ann.begin("crowd", "all(?x)")
    ann.ok("APPLY root fan")
    crowd = [Member() for _ in range(100)]
    for member in crowd:
        member.ok("JOIN crowd")
    with ThreadPoolExecutor(100) as pool:
        replies = list(pool.map(lambda n: crowd[n].ask(f"APPLY 1.{n + 1} is{n % 2}"), range(100)))

    ann.ok("JOIN crowd")
    winners = ["zero", "one"].index(ann.known["SET", "?x"])
    for n, member in enumerate(crowd):
        assert replies[n][-1].startswith("OK" if n % 2 == winners else "REFUSED conflict")
        member.ok("PROOFS")
        assert member.known == ann.known, "two members see different boards"


with Server():
    Member().run(many_members)
