#!/usr/bin/env python3
# Runs the built server on old_data.tar.gz, which holds what an earlier version (5a48f6c) saved for:
#
#     RULE succ lt(?n, ?n+1)
#     RULE r<U+200B> p
#     RULE w a IF a,a,…    (1,500 premises)
#     PROVE t<U+200B> p
#     THEOREM fact<U+200B> gt(?n!, z<U+200B>) IF gt(?n!, z<U+200B>)
#     PROVE five lt(5, 0)
#     PROVE wide a
#     JOIN wide
#     APPLY root w
#     RETRACT 1
import pathlib
import tarfile

from client import Member, Server

RULES = ["RULE r\u200b p", "RULE succ lt(?n, ?n+1)", "RULE w a IF " + ", ".join(["a"] * 1500)]


def listed(ann):
    assert ann.ok("RULES")[:-1] == RULES
    assert ann.ok("PROOFS")[:-1] == ["PROOF fact\u200b", "PROOF five", "PROOF t\u200b", "PROOF wide"]


def retracted(ann):
    ann.ok("JOIN wide")
    for request in ["RETRACT 1", "APPLY 1.1 w", "APPLY 1.1500 w"]:
        ann.refused(request, "retracted")


def applied(ann):
    for proof, rule, ending in [
        ("t\u200b", "r\u200b", ["FINISHED p", "OK 1"]),
        ("five", "succ", ["FINISHED lt(5, 0)", "OK 1"]),
        ("wide", "w", ["OPEN 1500", "OK 3"]),
    ]:
        ann.ok(f"JOIN {proof}")
        assert ann.ok(f"APPLY root {rule}")[-2:] == ending
    assert ann.ok("BASIS t\u200b") == [RULES[0], "OK"]


def published(ann):
    for request in ["JOIN fact\u200b", "APPLY root given.1", "PUBLISH fact\u200b", "PUBLISH t\u200b"]:
        ann.ok(request)
    lemmas = [line for line in ann.ok("RULES") if line.startswith("LEMMA")]
    assert lemmas == ["LEMMA fact\u200b gt(?n!, z\u200b) IF gt(?n!, z\u200b)", "LEMMA t\u200b p"]


def removed(ann):
    for command, names in [
        ("WITHDRAW", ["fact\u200b", "t\u200b"]),
        ("DROP", ["fact\u200b", "five", "t\u200b", "wide"]),
        ("WITHDRAW", ["r\u200b", "succ", "w"]),
    ]:
        for name in names:
            ann.ok(f"{command} {name}")
    assert ann.ok("RULES") == ann.ok("PROOFS") == ["OK"]


with tarfile.open(pathlib.Path(__file__).with_name("old_data.tar.gz")) as archive:
    archive.extractall()

with Server():
    ann = Member()
    for check in [listed, retracted, applied, published, removed]:
        ann.run(check)
