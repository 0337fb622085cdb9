#!/usr/bin/env python3
# Runs the built server with the deepest expression and the longest chain of unknowns that its limits
# allow, and a kill.
from client import Member, Server


def deepest_term(ann):
    ann.ok(f"RULE deeper d({'s(' * 98}?n{')' * 98}) IF d(?n)")
    ann.ok("RULE bottom d(z)")
    ann.begin("deep", "d(?x)")
    for step in range(40):
        ann.ok(f"APPLY {f'{step}.1' if step else 'root'} deeper")
    ann.refused("APPLY 40.1 deeper", "large")
    assert ann.ok("APPLY 40.1 bottom")[-2] == f"FINISHED d({'s(' * 3920}z{')' * 3920})"


def longest_chain(ann):
    # Closing these from the bottom up links nearly 10,000 unknowns, each to the one before.
    names = [f"?v{n:03}" for n in reversed(range(200))]
    left, right = ",".join(names[:-1]), ",".join(names[1:])
    ann.ok(f"RULE link c(?v000) IF c(?v199), e(f({left}), f({right}))")
    ann.ok("RULE refl e(?a, ?a)")
    ann.begin("chain", "c(?x)")
    for step in range(49):
        ann.ok(f"APPLY {f'{step}.1' if step else 'root'} link")
    for step in reversed(range(1, 50)):
        ann.ok(f"APPLY {step}.2 refl")
    assert ann.known["GOAL", "49.1"] == "c(?x)"


with Server() as server:
    ann = Member()
    for check in [deepest_term, longest_chain]:
        ann.run(check)

    server.kill_and_restart()
    again = Member()
    again.ok("JOIN chain")
    assert again.known == ann.known, "a kill changed the board"
    server.stop()
