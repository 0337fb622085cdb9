#!/usr/bin/env python3
# Runs the built server with the largest theorems and lemmas, the longest chain of them, and a kill.
import time

from client import Member, Server


def most_hypotheses(ann):
    # The request is as long as a line may be, and RULES would spell it with more spaces.
    request = "THEOREM all q IF " + "p," * 2039 + "q"
    assert len(request) == 4096
    ann.ok(request)
    ann.ok("JOIN all")
    ann.refused("APPLY root given.2041", "missing")
    assert ann.ok("APPLY root given.2040")[-2] == "FINISHED q IF " + "p, " * 2039 + "q"
    ann.refused("PUBLISH all", "large")


def largest_statements(ann):
    # One ends up nearly 4,000 deep, and the other with nearly 4,000 unknowns.
    unknowns = ",".join(f"?v{n}" for n in range(97))
    for name, part in [("deep", "s(" * 98 + "?n" + ")" * 98), ("wide", f"f({unknowns}, ?n)")]:
        ann.ok(f"RULE grow d({part}) IF d(?n)")
        ann.begin(name, "d(?x)")
        for step in range(40):
            ann.ok(f"APPLY {f'{step}.1' if step else 'root'} grow")
        ann.ok("RULE stop d(?n)")
        ann.ok("APPLY 40.1 stop")
        ann.refused(f"PUBLISH {name}", "large")
        for request in ["RETRACT 1", "WITHDRAW grow", "WITHDRAW stop"]:
            ann.ok(request)


def longest_chain(ann):
    # Each lemma uses the one before it twice, until there's no room for another rule.
    ann.ok("RULE l0000 p(?x) IF p(?x)")
    for n in range(1, 2001):
        ann.ok(f"THEOREM l{n:04} p(?x) IF p(?x)")
        ann.ok(f"JOIN l{n:04}")
        for move in [f"root l{n - 1:04}", f"1.1 l{n - 1:04}", "2.1 given.1"]:
            ann.ok(f"APPLY {move}")
        if n < 2000:
            ann.ok(f"PUBLISH l{n:04}")
    ann.refused("PUBLISH l2000", "full")


def basis_of_the_chain(ann):
    for top in [1500, 2000]:
        started = time.monotonic()
        lines = ann.ok(f"BASIS l{top}")
        assert time.monotonic() - started < 1, "BASIS took over a second"
        assert lines[:-1] == [f"{'LEMMA' if n else 'RULE'} l{n:04} p(?x) IF p(?x)" for n in range(top)]


with Server() as server:
    ann = Member()
    for check in [most_hypotheses, largest_statements, longest_chain, basis_of_the_chain]:
        ann.run(check)

    server.kill_and_restart()
    again = Member()
    again.run(basis_of_the_chain)
    again.ok("JOIN l1999")
    again.refused("RETRACT 3", "used")
