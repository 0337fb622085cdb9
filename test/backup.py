#!/usr/bin/env python3
# Backs up the built server's data and restores it, as README.md says to.
import os
import pathlib
import subprocess

from client import Member, Server


def answers():
    ann = Member()
    return [ann.ask(request) for request in ["RULES", "PROOFS", "JOIN six", "RETRACT 1"]]


def back_up():
    subprocess.run("(umask 077; tar -czf backup.tar.gz -C data .)", shell=True, check=True)


def restore(folder):
    subprocess.run(f"mkdir {folder} && tar -xzf backup.tar.gz -C {folder}", shell=True, check=True)


with Server() as server:
    ann = Member()
    for n in range(300):
        ann.ok(f"PROVE p{n} p")
    ann.ok("RULE n<n+1 <(?n, +(?n, 1))")
    ann.begin("six", "<(5, +(5, 1))")
    for request in ["APPLY root n<n+1", "RETRACT 1", "APPLY root n<n+1", "PUBLISH six", "DROP p7"]:
        ann.ok(request)
    expected = answers()

    server.kill_and_restart()
    server.stop()

back_up()
restore("restored")
with Server("restored") as server:
    assert answers() == expected, "the restored server answers differently"
    server.stop()

# After a clean stop, a file that's cut short stops the server. The data is in one of two files, and
# the other is nearly empty.
for eighths in range(8):
    folder = pathlib.Path(f"cut{eighths}")
    restore(folder)
    file = max(folder.glob("state.[01]"), key=os.path.getsize)
    os.truncate(file, len(file.read_bytes().rstrip(b"\0")) * eighths // 8)
    assert Server(folder).fail_to_start() == 4, f"{eighths}/8 of a file wasn't called damaged"
