"""Starts the built server and calls it, for the scripts beside this file.

PROGRAM and PORT come from the environment.
"""
import contextlib
import os
import socket
import subprocess
import time

PORT = int(os.environ["PORT"])
TOKEN = os.urandom(16).hex()
KEEPER = f"KEEPER {TOKEN}"


@contextlib.contextmanager
def running(**options):
    """Runs the server in this folder, and kills it at the end unless `stop` has stopped it."""
    process = subprocess.Popen(
        [os.environ["PROGRAM"], "--listen", f"127.0.0.1:{PORT}"], stdout=subprocess.PIPE, text=True,
        env={**os.environ, "KEEPER_TOKEN": TOKEN, "BACKUP_SENT": "none"}, **options)
    try:
        assert process.stdout.readline().startswith("listening on")
        yield process
    finally:
        process.kill()
        process.wait()


def stop(process):
    process.terminate()
    assert process.wait(20) == 0


class Call:
    """One connection. A reply is a list of lines, and every line that's sent has to get OK."""

    def __init__(self, timeout=30):
        self.file = socket.create_connection(("127.0.0.1", PORT), timeout).makefile("rw")
        self.greeting = self.reply()[-1]

    def reply(self):
        lines = [self.file.readline()]
        while lines[-1].startswith(" "):
            lines.append(self.file.readline())
        return [line.rstrip() for line in lines]

    def send(self, line):
        return self.send_all([line])[0]

    def send_all(self, lines):
        """Sends lines in batches without waiting for each reply, as a slow link would."""
        replies = []
        for start in range(0, len(lines), 50):
            batch = lines[start:start + 50]
            self.file.write("".join(line + "\n" for line in batch))
            self.file.flush()
            for line in batch:
                reply = self.reply()
                assert reply[-1].startswith("OK "), (line, reply[-1] or "the line went dead")
                replies.append(reply)
        return replies

    def timed(self, line):
        began = time.monotonic()
        reply = self.send(line)
        print(f"{line.split()[0]}: {len(reply)} lines in {time.monotonic() - began:.2f} s")
        return reply


def sign_in(line, **options):
    call = Call(**options)
    assert call.greeting.startswith("OK "), call.greeting
    assert call.send(line)[-1].startswith("OK hello")
    return call


def login_line(reply):
    """Returns the LOGIN line from ENROL's reply."""
    return reply[-1].split(" with ")[1]
