#!/usr/bin/env python3
"""Fills the built server's line with strangers, and checks that the shop can still be reached.

A scene has no limit on connections. Here the server gets so few files that the line soon fills.
"""
import resource
import time

import server

MAX_FILES = 256
EVICTED_AFTER_SECONDS = 5  # The listener's own figure.


def limit_files():
    resource.setrlimit(resource.RLIMIT_NOFILE, (MAX_FILES, MAX_FILES))


def fill_line(first_line):
    """Opens calls that each send one line and then nothing, until one is turned away."""
    calls = []
    while (call := server.Call()).greeting.startswith("OK"):
        assert call.send(first_line)[-1].startswith("OK")
        calls.append(call)
        assert len(calls) < MAX_FILES, "the line never filled"
    assert call.greeting == "ERR closing: the line is busy, call again later", call.greeting
    return calls


def main():
    with server.running(preexec_fn=limit_files):
        keeper = server.sign_in(server.KEEPER)
        login = server.login_line(keeper.send("ENROL ann"))
        ann = server.sign_in(login)

        strangers = fill_line("HELP")
        time.sleep(EVICTED_AFTER_SECONDS + 2)

        # Callers take every stranger's place, and nobody's who has signed in and gone quiet.
        callers = fill_line(login)
        assert len(callers) == len(strangers), f"{len(callers)} of {len(strangers)} got through"
        for call in keeper, ann:
            assert call.send("WEEK")[-1].startswith("OK week 1")


main()
