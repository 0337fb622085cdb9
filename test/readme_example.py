#!/usr/bin/env python3
# Types README.md's example into the built server, and expects just the lines that it shows.
import pathlib
import re

from client import Member, Server

README = (pathlib.Path(__file__).resolve().parents[1] / "README.md").read_text(encoding="utf-8")

turns = re.findall(r"^    (\w+)> (.*)\n((?:    [A-Z].*\n)+)", README, re.MULTILINE)
assert {name for name, _, _ in turns} == {"ann", "bo"}, "the example wasn't found"

with Server(members=re.search(r"MEMBERS=(\S+)", README)[1]):
    members, joined = {}, {}
    for name, request, shown in turns:
        reply = [line.strip() for line in shown.splitlines()]
        command, argument = request.split(" ", 1)
        if command == "HELLO":
            members[name] = Member(argument)
            assert members[name].welcome == reply, request
            continue

        assert members[name].ask(request) == reply, request
        if command == "JOIN":
            joined[name] = argument
        if reply[0].startswith("UPDATE"):
            update = reply[:-1]
            for other in joined:
                if other != name and joined[other] == joined[name]:
                    assert [members[other].input.readline().rstrip("\n") for _ in update] == update
