#!/usr/bin/env python3
# Runs the built server with the most steps that a proof may have, and a kill. It takes over a minute,
# so the gate leaves it out. After `stet build`, run `PROGRAM=tmp/main PORT=7001 slow/most_steps.py`.
import pathlib
import sys
import tempfile

sys.path.append(str(pathlib.Path(__file__).resolve().parents[1] / "test"))
from client import Member, Server


def most_steps(ann):
    # 1,000 steps set nearly 10,000 unknowns, on a board of nearly 200,000 symbols.
    ann.ok("RULE wide top(?x) IF " + ",".join(["?x"] * 1001))
    rest = ", ".join(f"?v{n}" for n in range(8))
    for name, answers in [("leaf", "yes, ?b"), ("last", "?a, yes"), ("no_a", "no, ?b"), ("no_b", "?a, no")]:
        ann.ok(f"RULE {name} g({answers}, {rest})")
    part = "h(" + ",".join(["abcdefghijklmnopqrstuvwxyz012345"] * 10) + ")"
    ann.begin("wide", "top(g(?a, ?b, " + ", ".join([part] * 8) + "))")
    ann.ok("APPLY root wide")
    for n in range(1, 998):
        ann.ok(f"APPLY 1.{n} leaf")
    ann.ok("APPLY 1.998 last")
    for rule, blockers in [("no_a", range(2, 999)), ("no_b", [999])]:
        lines = ann.refused(f"APPLY 1.999 {rule}", "conflict")
        assert [int(line.split()[1]) for line in lines[:-1]] == list(blockers)
    # This one fits until the board is nearly full, so each try at finding the blocker is a large one.
    ann.ok("RULE hungry ?p IF " + ",".join(["?p"] * 250))
    blocker, _ = ann.refused("APPLY 1.999 hungry", "large")
    assert int(blocker.split()[1]) > 800, blocker
    ann.ok("APPLY 1.999 leaf")
    ann.refused("APPLY 1.1000 leaf", "full")
    assert len(ann.ok("SHOW")) == 1003
    ann.ok("RETRACT 1")
    assert list(ann.known) == [("GOAL", "root")]


with tempfile.TemporaryDirectory() as data, Server(data) as server:
    ann = Member()
    ann.run(most_steps)

    server.kill_and_restart()
    again = Member()
    again.ok("JOIN wide")
    assert again.known == ann.known, "a kill changed the board"
