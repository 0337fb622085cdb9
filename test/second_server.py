#!/usr/bin/env python3
# Starts a second server on a folder that's in use.
from client import PORT, Member, launch_server, start_server

NAMES = ["alike", "apart", "both", "late"]

server = start_server()
try:
    ann = Member()
    for name in NAMES:
        ann.ok(f"PROVE {name} p")

    second = launch_server("data", PORT + 1)
    try:
        assert second.wait(timeout=30) == 3, "the folder wasn't called in use"
        assert b"listening" not in second.stdout.read()
    finally:
        second.kill()

    assert ann.ok("PROOFS")[:-1] == [f"PROOF {name}" for name in NAMES]
finally:
    server.kill()
