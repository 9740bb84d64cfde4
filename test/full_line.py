#!/usr/bin/env python3
"""Fills the built server's line with strangers, and checks that the shop can still be reached.

A scene has no limit on connections. Here the server gets so few files that the line soon fills.
PROGRAM and PORT come from the environment.
"""
import os
import resource
import socket
import subprocess
import time

PORT = int(os.environ["PORT"])
TOKEN = os.urandom(16).hex()
MAX_FILES = 256
EVICTED_AFTER_SECONDS = 5  # The listener's own figure.


class Call:
    def __init__(self):
        self.file = socket.create_connection(("127.0.0.1", PORT), timeout=30).makefile("rw")
        self.greeting = self.reply()

    def reply(self):
        """Returns a reply's last line."""
        while (line := self.file.readline()).startswith(" "):
            pass
        return line.rstrip()

    def send(self, line):
        self.file.write(line + "\n")
        self.file.flush()
        return self.reply()


def fill_line(first_line):
    """Opens calls that each send one line and then nothing, until one is turned away."""
    calls = []
    while (call := Call()).greeting.startswith("OK"):
        assert call.send(first_line).startswith("OK")
        calls.append(call)
        assert len(calls) < MAX_FILES, "the line never filled"
    assert call.greeting == "ERR closing: the line is busy, call again later", call.greeting
    return calls


def main():
    server = subprocess.Popen(
        [os.environ["PROGRAM"], "--listen", f"127.0.0.1:{PORT}"],
        env={**os.environ, "KEEPER_TOKEN": TOKEN}, stdout=subprocess.PIPE, text=True,
        preexec_fn=lambda: resource.setrlimit(resource.RLIMIT_NOFILE, (MAX_FILES, MAX_FILES)))
    try:
        assert server.stdout.readline().startswith("listening on")
        keeper, ann = Call(), Call()
        keeper.send(f"KEEPER {TOKEN}")
        login = keeper.send("ENROL ann").split(" with ")[1]
        assert ann.send(login).startswith("OK hello")

        strangers = fill_line("HELP")
        time.sleep(EVICTED_AFTER_SECONDS + 2)

        # Callers take every stranger's place, and nobody's who has signed in and gone quiet.
        callers = fill_line(login)
        assert len(callers) == len(strangers), f"{len(callers)} of {len(strangers)} got through"
        for call in keeper, ann:
            assert call.send("WEEK").startswith("OK week 1")
    finally:
        server.kill()
        server.wait()


main()
