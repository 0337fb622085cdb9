#!/usr/bin/env python3
# Starts a second server on a folder that's in use.
from client import PORT, Member, Server

NAMES = ["alike", "apart", "both", "late"]

with Server():
    ann = Member()
    for name in NAMES:
        ann.ok(f"PROVE {name} p")

    assert Server(port=PORT + 1).fail_to_start() == 3, "the folder wasn't called in use"
    assert ann.ok("PROOFS")[:-1] == [f"PROOF {name}" for name in NAMES]
