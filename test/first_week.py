#!/usr/bin/env python3
"""Makes the calls in README.md's first week, and checks that each reply is just as it's printed."""
import re

import readme
import server


def play(transcript, secrets):
    """`secrets` has the text that each placeholder stands for, and gains the codes from ENROL."""
    def fill_in(text):
        return re.sub(r"<.*?>", lambda placeholder: secrets[placeholder[0]], text)

    greeting, *exchanges = transcript.split("\n> ")
    call = server.Call()
    assert call.greeting == greeting, call.greeting
    for exchange in exchanges:
        line, *printed = exchange.splitlines()
        reply = call.send(fill_in(line))
        if line.startswith("ENROL "):
            _, name, code = server.login_line(reply).split()
            secrets[f"<{name}'s code>"] = code
        assert reply == [fill_in(text) for text in printed], (line, reply)


def main():
    _starting_the_server, *transcripts = readme.blocks("A first week")
    assert "> PACKING" in transcripts[-1]
    secrets = {"<token>": server.TOKEN}
    with server.running():
        for transcript in transcripts:
            play(transcript, secrets)


main()
