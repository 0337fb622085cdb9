#!/usr/bin/env python3
# Runs the built server with the largest drop, members who drop each other's proofs, and a kill.
from concurrent.futures import ThreadPoolExecutor

from client import Member, Server


def largest_drop(ann):
    # The proof has 1,000 steps, remembers 2,000 more, and has 100 other members at it.
    ann.ok("RULE fan all IF " + ",".join(["p"] * 999))
    ann.ok("RULE leaf p")
    ann.begin("large", "all")
    for turn in range(3):
        fan = ann.ok("APPLY root fan")[-1].split()[1]
        for n in range(1, 1000):
            ann.ok(f"APPLY {fan}.{n} leaf")
        if turn < 2:
            ann.ok(f"RETRACT {fan}")
    crowd = [Member() for _ in range(100)]
    for member in crowd:
        member.ok("JOIN large")

    assert ann.ok("DROP large") == ["DROPPED large ann", "OK"]
    for member in crowd:
        assert member.input.readline() == "DROPPED large ann\n"
        assert member.ok("PROOFS") == ["OK"]


def one_name(ann):
    # Each proof of the name has a statement of its own, and only one rule fits it. So a step that
    # reached any proof but the one that was joined would be a mismatch.
    def work(n):
        member, joins, lines = Member(), 0, []
        for turn in range(50):
            member.ok(f"RULE p{n}_{turn} p{n}_{turn}")
            lines += member.ask(f"PROVE same p{n}_{turn}")
            lines += member.ask("JOIN same")
            if lines[-1] != "OK":
                continue
            joins += 1
            if statement := member.known.get(("GOAL", "root")):
                lines += member.ask(f"APPLY root {statement}")
                assert lines[-1].startswith(("OK 1", "REFUSED taken", "REFUSED unjoined")), lines[-1]
            lines += member.ask("DROP same")
            assert lines.count("DROPPED same ann") == joins, "a JOIN didn't end in just one DROPPED"
        return joins

    with ThreadPoolExecutor(20) as pool:
        assert sum(pool.map(work, range(20))) > 0


with Server() as server:
    ann = Member()
    for check in [one_name, largest_drop]:
        ann.run(check)

    server.kill_and_restart()
    again = Member()
    assert again.ok("PROOFS") == ["OK"], "a kill brought a proof back"
    again.ok("WITHDRAW leaf")
