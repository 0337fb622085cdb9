# Starts the built server and talks to it, for the scripts here. The test runner sets PROGRAM and PORT.
import os
import socket
import subprocess
import time

PORT = int(os.environ["PORT"])
TOKEN = "0123456789abcdef0123456789abcdef"


def launch_server(data, port=PORT):
    return subprocess.Popen(
        [os.environ["PROGRAM"], "--listen", f"127.0.0.1:{port}", "--data", data],
        env={**os.environ, "MEMBERS": f"ann:{TOKEN}"},
        stdout=subprocess.PIPE,
    )


def start_server(data="data"):
    server = launch_server(data)
    assert server.stdout.readline().startswith(b"listening"), "the server didn't start"
    return server


class Member:
    slowest = 0.0

    def __init__(self):
        self.socket = socket.create_connection(("127.0.0.1", PORT), timeout=60)
        self.input = self.socket.makefile(encoding="utf-8")
        self.known = {}  # The board, as far as the lines that have arrived tell.
        self.ok(f"HELLO {TOKEN}")

    def ask(self, request):
        started = time.monotonic()
        self.socket.sendall(f"{request}\n".encode())
        lines = []
        while not lines or not lines[-1].startswith(("OK", "REFUSED")):
            lines.append(self.input.readline().rstrip("\n"))
            assert lines[-1], f"the connection closed after {request[:60]}"
            self.note(lines[-1])
        Member.slowest = max(Member.slowest, time.monotonic() - started)
        return lines

    def note(self, line):
        word, *rest = line.split(" ", 2)
        if word == "BOARD":
            self.known = {}
        elif word in ("STEP", "SET", "GOAL"):
            self.known[word, rest[0]] = rest[1]
        elif word in ("UNSTEP", "UNSET", "UNGOAL"):
            del self.known[word[2:], rest[0]]

    def ok(self, request):
        lines = self.ask(request)
        assert lines[-1].startswith("OK"), f"{request[:60]} gave {lines[-1]}"
        return lines

    def refused(self, request, word):
        lines = self.ask(request)
        assert lines[-1].startswith(f"REFUSED {word} "), f"{request[:60]} gave {lines[-1]}"
        return lines

    def begin(self, name, statement):
        self.ok(f"PROVE {name} {statement}")
        self.ok(f"JOIN {name}")

    def run(self, check):
        started, Member.slowest = time.monotonic(), 0.0
        check(self)
        took = time.monotonic() - started
        print(f"{check.__name__}: {took:.1f} s, and {Member.slowest:.2f} s for the slowest request")
