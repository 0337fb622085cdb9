# Starts the built server and talks to it, for the scripts here. The test runner sets PROGRAM and PORT.
import os
import socket
import subprocess
import time

PORT = int(os.environ["PORT"])
TOKEN = "0123456789abcdef0123456789abcdef"


class Server:
    # It runs for the length of a `with` block.
    def __init__(self, data="data", port=PORT, members=f"ann:{TOKEN}"):
        self.command = [os.environ["PROGRAM"], "--listen", f"127.0.0.1:{port}", "--data", data]
        self.environment = {**os.environ, "MEMBERS": members}

    def __enter__(self):
        self.start()
        return self

    def __exit__(self, *_):
        self.kill()

    def launch(self):
        # Returns whether it's listening.
        self.process = subprocess.Popen(self.command, env=self.environment, stdout=subprocess.PIPE)
        return self.process.stdout.readline().startswith(b"listening")

    def start(self):
        assert self.launch(), "the server didn't start"

    def fail_to_start(self):
        # Returns the exit code.
        try:
            assert not self.launch(), "the server started"
            return self.process.wait(timeout=30)
        finally:
            self.kill()

    def stop(self):
        self.process.terminate()
        assert self.process.wait(timeout=30) == 0, "the server didn't stop cleanly"

    def kill(self):
        self.process.kill()
        self.process.wait()

    def kill_and_restart(self):
        self.kill()
        self.start()


class Member:
    slowest = 0.0

    def __init__(self, token=TOKEN):
        self.socket = socket.create_connection(("127.0.0.1", PORT), timeout=60)
        self.input = self.socket.makefile(encoding="utf-8")
        self.known = {}  # The board, as far as the lines that have arrived tell.
        self.welcome = self.ok(f"HELLO {token}")

    def ask(self, request):
        started = time.monotonic()
        self.socket.sendall(f"{request}\n".encode())
        lines = []
        while not lines or not lines[-1].startswith(("OK", "REFUSED")):
            lines.append(self.input.readline().rstrip("\n"))
            assert lines[-1], f"the connection closed after {request[:60]}"
            self.note(lines[-1])
        Member.slowest = max(Member.slowest, time.monotonic() - started)
        return lines

    def note(self, line):
        word, *rest = line.split(" ", 2)
        if word == "BOARD":
            self.known = {}
        elif word in ("STEP", "SET", "GOAL"):
            self.known[word, rest[0]] = rest[1]
        elif word in ("UNSTEP", "UNSET", "UNGOAL"):
            del self.known[word[2:], rest[0]]

    def ok(self, request):
        lines = self.ask(request)
        assert lines[-1].startswith("OK"), f"{request[:60]} gave {lines[-1]}"
        return lines

    def refused(self, request, word):
        lines = self.ask(request)
        assert lines[-1].startswith(f"REFUSED {word} "), f"{request[:60]} gave {lines[-1]}"
        return lines

    def begin(self, name, statement):
        self.ok(f"PROVE {name} {statement}")
        self.ok(f"JOIN {name}")

    def run(self, check):
        started, Member.slowest = time.monotonic(), 0.0
        check(self)
        took = time.monotonic() - started
        print(f"{check.__name__}: {took:.1f} s, and {Member.slowest:.2f} s for the slowest request")
