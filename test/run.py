#!/usr/bin/env python3
# Runs the built server with real sockets, many members at once, a kill, and the largest proofs that
# its limits allow.
import time
from concurrent.futures import ThreadPoolExecutor

from client import Member, Server


def many_members(ann):
    # Each has a branch, and half want ?x to be one thing and half another.
    ann.ok("RULE fan all(?x) IF " + ", ".join(["is(?x)"] * 100))
    ann.ok("RULE is0 is(zero)")
    ann.ok("RULE is1 is(one)")
    ann.begin("crowd", "all(?x)")
    ann.ok("APPLY root fan")
    crowd = [Member() for _ in range(100)]
    for member in crowd:
        member.ok("JOIN crowd")
    with ThreadPoolExecutor(100) as pool:
        replies = list(pool.map(lambda n: crowd[n].ask(f"APPLY 1.{n + 1} is{n % 2}"), range(100)))

    ann.ok("JOIN crowd")
    winners = ["zero", "one"].index(ann.known["SET", "?x"])
    for n, member in enumerate(crowd):
        assert replies[n][-1].startswith("OK" if n % 2 == winners else "REFUSED conflict")
        member.ok("PROOFS")
        assert member.known == ann.known, "two members see different boards"


def most_steps(ann):
    # 1,000 steps set nearly 10,000 unknowns, on a board of nearly 200,000 symbols.
    ann.ok("RULE wide top(?x) IF " + ",".join(["?x"] * 1001))
    rest = ", ".join(f"?v{n}" for n in range(8))
    for name, answers in [("leaf", "yes, ?b"), ("last", "?a, yes"), ("no_a", "no, ?b"), ("no_b", "?a, no")]:
        ann.ok(f"RULE {name} g({answers}, {rest})")
    part = "h(" + ",".join(["abcdefghijklmnopqrstuvwxyz012345"] * 10) + ")"
    ann.begin("wide", "top(g(?a, ?b, " + ", ".join([part] * 8) + "))")
    ann.ok("APPLY root wide")
    for n in range(1, 998):
        ann.ok(f"APPLY 1.{n} leaf")
    ann.ok("APPLY 1.998 last")
    for rule, blockers in [("no_a", range(2, 999)), ("no_b", [999])]:
        lines = ann.refused(f"APPLY 1.999 {rule}", "conflict")
        assert [int(line.split()[1]) for line in lines[:-1]] == list(blockers)
    # This one fits until the board is nearly full, so each try at finding the blocker is a large one.
    ann.ok("RULE hungry ?p IF " + ",".join(["?p"] * 250))
    blocker, _ = ann.refused("APPLY 1.999 hungry", "large")
    assert int(blocker.split()[1]) > 800, blocker
    ann.ok("APPLY 1.999 leaf")
    ann.refused("APPLY 1.1000 leaf", "full")
    assert len(ann.ok("SHOW")) == 1003
    ann.ok("RETRACT 1")
    assert list(ann.known) == [("GOAL", "root")]


def deepest_term(ann):
    ann.ok(f"RULE deeper d({'s(' * 98}?n{')' * 98}) IF d(?n)")
    ann.ok("RULE bottom d(z)")
    ann.begin("deep", "d(?x)")
    for step in range(40):
        ann.ok(f"APPLY {f'{step}.1' if step else 'root'} deeper")
    ann.refused("APPLY 40.1 deeper", "large")
    assert ann.ok("APPLY 40.1 bottom")[-2] == f"FINISHED d({'s(' * 3920}z{')' * 3920})"


def longest_chain(ann):
    # Closing these from the bottom up links nearly 10,000 unknowns, each to the one before.
    names = [f"?v{n:03}" for n in reversed(range(200))]
    left, right = ",".join(names[:-1]), ",".join(names[1:])
    ann.ok(f"RULE link c(?v000) IF c(?v199), e(f({left}), f({right}))")
    ann.ok("RULE refl e(?a, ?a)")
    ann.begin("chain", "c(?x)")
    for step in range(49):
        ann.ok(f"APPLY {f'{step}.1' if step else 'root'} link")
    for step in reversed(range(1, 50)):
        ann.ok(f"APPLY {step}.2 refl")
    assert ann.known["GOAL", "49.1"] == "c(?x)"


with Server() as server:
    ann = Member()
    for check in [many_members, most_steps, deepest_term, longest_chain]:
        ann.run(check)

    server.kill_and_restart()
    again = Member()
    again.ok("JOIN chain")
    assert again.known == ann.known, "a kill changed the board"
    server.stop()
